import server/private_rows { Private }
import ./allowance_rules { today_with }
import ./group_rules { expel }
import ./round { Round, Suggestion }
import ./state { State, is_allowed, sample_round, sample_state }
import ./thrown_out_rules { state_with_entry }

// Bo starts with an entry, so that the lack of one is never what refuses the change.
fn may_change_round(user_id: Str, change: fn(edit Round)) -> Bool {
  var round = sample_round()
  change(edit round)
  is_allowed(user_id, start: state_with_entry(), db => db.put_round("games", round))
}

test "only a member changes a round, and only a host opens, rewords or ends one" {
  expect may_change_round("ann", round => { round.question = "Pub?" })
  expect not may_change_round("bo", round => { round.question = "Pub?" })
  expect not may_change_round("bo", round => { round.id = "next" })
  expect is_allowed("ann", start: state_with_entry(), db => db.open_rounds.remove("games"))
  expect not is_allowed("bo", start: state_with_entry(), db => db.open_rounds.remove("games"))
  expect not is_allowed("ann", db => {
    db.put_round("walks", Round { id: "new", question: "Pub?" })
    db.starts.put("ann", today_with(1))
  })

  expect may_change_round("bo", round => round.suggest("Go", suggestion_by("bo")))
  expect not may_change_round("mal", round => round.suggest("Go", suggestion_by("mal")))
  expect not may_change_round("mal", round => round.withdraw("Risk"))
}

fn suggestion_by(user_id: Str) -> Suggestion { Suggestion { suggested_by: user_id, note: "" } }

// The same as `may_change_round`, once Bo has suggested Go.
fn may_change_with_go(user_id: Str, change: fn(edit Round)) -> Bool {
  var round = sample_round(), start = sample_state()
  round.suggest("Go", Suggestion { suggested_by: "bo", note: "Two players" })
  start.put_round("games", round)
  change(edit round)
  is_allowed(user_id, start: start, db => db.put_round("games", round))
}

test "an option is only withdrawn by a host or by whoever suggested it" {
  expect may_change_with_go(each("ann", "bo"), round => round.withdraw("Go"))
  expect not may_change_with_go("cy", round => round.withdraw("Go"))
  expect not may_change_with_go("bo", round => round.withdraw("Risk"))
}

test "not even a host rewrites someone else's option, takes it over or suggests one in their name" {
  meddler = each("ann", "cy")
  expect not may_change_with_go(meddler, round => { round.options["Go"] = suggestion_by("bo") })
  expect not may_change_with_go(meddler, round => { round.options["Go"] = suggestion_by(meddler) })
  expect not may_change_with_go(meddler, round => round.suggest("Uno", suggestion_by("bo")))
}

test "a round has at most 30 options, and no two with the same name" {
  size = each(30, 31)
  expect (size == 30) == may_change_round("bo", round => {
    for number in 4..=size { round.options["Game {number}"] = suggestion_by("bo") }
  })

  expect not may_change_round("bo", round => { round.options[" RISK"] = suggestion_by("bo") })
}

test "options that an earlier build saved with different spacing can still be carried over" {
  var start = sample_state(), carried = Round { id: "next", question: "Which game?" }
  start.open_rounds.remove("games")
  for name in ["Lost Cities", "Lost  Cities"] { carried.options[name] = suggestion_by("bo") }
  expect is_allowed("ann", start: start, db => {
    db.put_round("games", carried)
    db.starts.put("ann", today_with(1))
  })
}

test "only a member casts a ballot, and only their own" {
  voter = each("bo", "cy")
  expect may_change_round(voter, round => round.cast(voter, "Risk"))
  expect not may_change_round("ann", round => round.cast(voter, "Risk"))
  expect not may_change_round(each("ann", "mal"), round => round.cast("mal", "Risk"))
}

test "not even a host carries ballots into another round" {
  expect not may_change_round("ann", round => { round.id = "next" })
}

test "nobody takes out another member's ballot" {
  expect may_change_round("bo", round => round.take_back("bo"))
  expect not may_change_round(each("ann", "cy"), round => round.take_back("bo"))
}

test "someone who has left has no ballot in the hat" {
  expect is_allowed("ann", db => expel(edit db, "cy"))
  expect not is_allowed("ann", db => expel(edit db, "bo"))
  expect not is_allowed("bo", db => db.memberships.remove(("games", "bo")))
}

// Saves a result under `round_id`, with none of the mutation's checks.
pub fn force_draw(edit db: State, round_id: Str, round: Round, host: Text?) {
  db.draws.put(("games", round_id), Private("games", round.draw(0, host, Moment.epoch())))
  db.open_rounds.remove("games")
}

test "a host draws the open round as it stands, which closes it" {
  round = sample_round()
  expect is_allowed("ann", db => force_draw(edit db, round.id, round, "ann"))
  expect not is_allowed(each("ann", "bo"), db => force_draw(edit db, round.id, round, "bo"))
  expect not is_allowed("ann", db => force_draw(edit db, "another", round, "ann"))

  var rigged = sample_round()
  rigged.cast("bo", "Catan")
  expect not is_allowed("ann", db => force_draw(edit db, round.id, rigged, "ann"))
  expect not is_allowed("ann", db => {
    force_draw(edit db, round.id, round, "ann")
    db.put_round("games", round)
    db.starts.put("ann", today_with(1))
  })
}

test "a drawn result is never changed or deleted, even if its round were open again" {
  round = sample_round()
  var reopened = sample_state()
  force_draw(edit reopened, round.id, round, "an earlier host")
  reopened.put_round("games", round)
  expect not is_allowed(
    "ann",
    start: copy reopened,
    db => force_draw(edit db, round.id, round, "ann"),
  )
  expect not is_allowed("ann", start: reopened, db => db.draws.remove(("games", round.id)))
}
