import ./round { Round }
import ./state { is_allowed, sample_round }

test "only a member changes a round, and only a host opens, rewords or ends one" {
  changed =
    each(Round { ..sample_round(), question: "Pub?" }, Round { ..sample_round(), id: "next" })
  expect is_allowed("ann", db => db.put_round("games", changed))
  expect not is_allowed("bo", db => db.put_round("games", changed))
  expect is_allowed("ann", db => db.open_rounds.remove("games"))
  expect not is_allowed("bo", db => db.open_rounds.remove("games"))
  expect not is_allowed("ann", db => db.put_round("walks", Round { id: "new", question: "Pub?" }))

  var shorter = sample_round()
  shorter.withdraw("Risk")
  expect is_allowed("bo", db => db.put_round("games", shorter))
  expect not is_allowed("mal", db => db.put_round("games", shorter))
}
