import ./round { Round }
import ./state { Group, Starts, is_allowed, sample_state }

// `is_allowed` makes its changes on this day.
pub fn today_with(count: Int) -> Starts { Starts { day: time.date(Moment.epoch()), count } }

// Whether Ann may make a change that takes her count from `was` to `updated`. No round is open.
fn may_count(was: Int, updated: Int, change: fn(edit State)) -> Bool {
  var start = sample_state()
  start.open_rounds.remove("games")
  start.starts.put("ann", today_with(was))
  is_allowed("ann", start: start, db => {
    change(edit db)
    db.starts.put("ann", today_with(updated))
  })
}

fn add_group(edit db: State) {
  db.put_group("walks", Group { name: "Walks", invitation_code: "walk" })
}

fn add_round(edit db: State) {
  db.put_round("games", Round { id: "next", question: "Pub?" })
}

test "each new group and round is counted, up to 100" {
  (was, updated, is_right) = each((0, 1, true), (99, 100, true), (5, 5, false), (100, 101, false))
  expect may_count(was, updated, add_group) == is_right
  expect may_count(was, updated, add_round) == is_right
  expect not may_count(was, updated, db => {
    add_group(edit db)
    add_round(edit db)
  })
}

test "a day's count never falls, and nobody changes someone else's" {
  expect not may_count(5, 4, _ => {})
  expect not is_allowed("ann", db => db.starts.put("bo", today_with(100)))
}
