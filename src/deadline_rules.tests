import ./allowance_rules { today_with }
import ./round { Deadline, Round }
import ./state { is_allowed, sample_round, sample_state }

// `is_allowed` makes its changes at the epoch.
fn due_in(time_left: Duration) -> Deadline { Deadline { at: Moment.epoch() + time_left } }

fn sample_with(deadline: Deadline?) -> Round { Round { ..sample_round(), deadline } }

fn state_with(round: Round) -> State {
  var db = sample_state()
  db.put_round("games", round)
  db
}

fn may_move(user_id: Str, from: Deadline?, to: Deadline?) -> Bool {
  is_allowed(user_id, start: state_with(sample_with(from)), db => {
    db.put_round("games", sample_with(to))
  })
}

test "only a host postpones a deadline, and nobody brings it forward, removes it or adds one" {
  expect may_move("ann", due_in(2h), due_in(24h * 31))
  expect not may_move("ann", due_in(2h), due_in(24h * 31 + 1ms))
  expect not may_move(each("bo", ""), due_in(2h), due_in(3h))
  expect not may_move("ann", due_in(2h), due_in(1h))
  expect not may_move("ann", due_in(2h), none)
  expect not may_move("ann", none, due_in(2h))
}

test "a new round's deadline is in the future, and within 31 days" {
  (time_left, is_right) = each((0s, false), (1m, true), (744h, true), (745h, false))
  var start = sample_state()
  start.open_rounds.remove("games")
  expect is_right == is_allowed("ann", start: start, db => {
    db.put_round("games", Round { id: "next", question: "Pub?", deadline: due_in(time_left) })
    db.starts.put("ann", today_with(1))
  })
}
