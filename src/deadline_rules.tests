import server/private_rows { Private }
import ./allowance_rules { today_with }
import ./round { Deadline, Round }
import ./round_rules { force_draw }
import ./state { Unvoted, is_allowed, sample_round, sample_state }
import ./thrown_out_rules { state_with_entry }

// `is_allowed` makes its changes at the epoch.
fn due_in(time_left: Duration) -> Deadline { Deadline { at: Moment.epoch() + time_left } }

fn sample_with(deadline: Deadline?) -> Round { Round { ..sample_round(), deadline } }

fn state_with(round: Round) -> State {
  var db = sample_state()
  db.put_round("games", round)
  db
}

fn may_move(user_id: Str, from: Deadline?, to: Deadline?) -> Bool {
  is_allowed(user_id, start: state_with(sample_with(from)), db => {
    db.put_round("games", sample_with(to))
  })
}

test "only a host postpones a deadline, and nobody brings it forward, removes it or adds one" {
  expect may_move("ann", due_in(2h), due_in(24h * 31))
  expect not may_move("ann", due_in(2h), due_in(24h * 31 + 1ms))
  expect not may_move(each("bo", ""), due_in(2h), due_in(3h))
  expect not may_move("ann", due_in(2h), due_in(1h))
  expect not may_move("ann", due_in(2h), none)
  expect not may_move("ann", none, due_in(2h))
}

test "a new round's deadline is in the future, and within 31 days" {
  (time_left, is_right) = each((0s, false), (1m, true), (744h, true), (745h, false))
  var start = sample_state()
  start.open_rounds.remove("games")
  expect is_right == is_allowed("ann", start: start, db => {
    db.put_round("games", Round { id: "next", question: "Pub?", deadline: due_in(time_left) })
    db.starts.put("ann", today_with(1))
  })
}

test "a round is drawn with no host just from its deadline on, and then by no host" {
  (deadline, is_due) =
    each<(Deadline?, Bool)>((due_in(0s), true), (due_in(1ms), false), (none, false))
  round = sample_with(deadline)
  expect is_due == is_allowed(each("", "ann"), start: state_with(round), db => {
    force_draw(edit db, round.id, round, none)
  })

  expect not is_allowed(
    "ann",
    start: state_with(sample_with(due_in(0s))),
    db => force_draw(edit db, round.id, sample_with(due_in(0s)), "ann"),
  )
}

test "from its deadline on, nobody changes a round or calls it off" {
  (time_left, is_open) = each((1ms, true), (0s, false))
  round = sample_with(due_in(time_left))
  var start = state_with_entry(), moved = copy round
  start.put_round("games", round)
  moved.cast("bo", "Risk")
  expect is_open == is_allowed("bo", start: copy start, db => db.put_round("games", moved))
  expect is_open == is_allowed("ann", start: copy start, db => db.open_rounds.remove("games"))
  expect is_open == may_move("ann", due_in(time_left), due_in(1h))
  expect not is_allowed("", start: start, db => force_draw(edit db, round.id, moved, none))
}

test "an empty round only ends by itself at its deadline" {
  (time_left, is_due) = each((1ms, false), (0s, true))
  empty = Round { id: "round", question: "Pub?", deadline: due_in(time_left) }
  expect is_due == is_allowed("", start: state_with(empty), db => db.open_rounds.remove("games"))
}

test "a host draws before the deadline only if every member has a ballot" {
  absent = each("ann", "bo", "cy", "nobody")
  var round = sample_with(due_in(1ms))
  for voter in ["ann", "bo", "cy"] { round.cast(voter, "Azul") }
  round.take_back(absent)
  expect (absent == "nobody") == is_allowed("ann", start: state_with(round), db => {
    force_draw(edit db, round.id, round, "ann")
  })
}

test "a group is only told that nobody voted if that's so" {
  empty = Round { id: "round", question: "Pub?", deadline: due_in(0s) }
  truth = Unvoted { round_id: "round", deadline: Moment.epoch() }
  (round, notice, is_true) = each(
    (empty, truth, true),
    (empty, Unvoted { ..truth, round_id: "another" }, false),
    (empty, Unvoted { ..truth, deadline: due_in(-1h).at }, false),
    (Round { ..empty, deadline: due_in(1h) }, Unvoted { ..truth, deadline: due_in(1h).at }, false),
    (sample_with(due_in(0s)), truth, false),
  )
  expect is_true == is_allowed("", start: state_with(round), db => {
    db.unvoted.put("games", Private("games", notice))
  })
}
