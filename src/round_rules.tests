import ./round { Round }
import ./state { is_allowed, sample_round }

fn may_change_round(user_id: Str, change: fn(edit Round)) -> Bool {
  var round = sample_round()
  change(edit round)
  is_allowed(user_id, db => db.put_round("games", round))
}

test "only a member changes a round, and only a host opens, rewords or ends one" {
  expect may_change_round("ann", round => { round.question = "Pub?" })
  expect not may_change_round("bo", round => { round.question = "Pub?" })
  expect not may_change_round("bo", round => { round.id = "next" })
  expect is_allowed("ann", db => db.open_rounds.remove("games"))
  expect not is_allowed("bo", db => db.open_rounds.remove("games"))
  expect not is_allowed("ann", db => db.put_round("walks", Round { id: "new", question: "Pub?" }))
  expect may_change_round("bo", round => round.withdraw("Risk"))
  expect not may_change_round("mal", round => round.withdraw("Risk"))
}

test "only a member casts a ballot, and only their own" {
  voter = each("bo", "cy")
  expect may_change_round(voter, round => round.cast(voter, "Risk"))
  expect not may_change_round("ann", round => round.cast(voter, "Risk"))
  expect not may_change_round(each("ann", "mal"), round => round.cast("mal", "Risk"))
}

test "not even a host carries ballots into another round" {
  expect not may_change_round("ann", round => { round.id = "next" })
}

test "nobody takes out another member's ballot" {
  expect may_change_round("bo", round => round.take_back("bo"))
  expect not may_change_round(each("ann", "cy"), round => round.take_back("bo"))
}
