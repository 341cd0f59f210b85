import server/private_rows { Private }
import ./allowance_rules { today_with }
import ./round { Deadline, Repeat, Resting, Round, Suggestion }
import ./round_rules { force_draw }
import ./scenes { friday, wall_time }
import ./schedule { SavedSchedule }
import ./state { SavedEmptyRound, is_allowed, sample_round, sample_state }
import ./thrown_out_rules { state_with_entry }

// `is_allowed` makes its changes at the epoch.
fn due_in(time_left: Duration) -> Deadline { Deadline { at: Moment.epoch() + time_left } }

fn sample_with(deadline: Deadline?) -> Round { Round { ..sample_round(), deadline } }

fn state_with(round: Round) -> State {
  var db = sample_state()
  db.put_round("games", round)
  db
}

fn may_move(user_id: Str, from: Deadline?, to: Deadline?) -> Bool {
  is_allowed(user_id, start: state_with(sample_with(from)), db => {
    db.put_round("games", sample_with(to))
  })
}

test "only a host postpones a deadline, and nobody brings it forward, removes it or adds one" {
  expect may_move("ann", due_in(2h), due_in(24h * 31))
  expect not may_move("ann", due_in(2h), due_in(24h * 31 + 1ms))
  expect not may_move(each("bo", ""), due_in(2h), due_in(3h))
  expect not may_move("ann", due_in(2h), due_in(1h))
  expect not may_move("ann", due_in(2h), none)
  expect not may_move("ann", none, due_in(2h))
}

test "a new round's deadline is in the future, and within 31 days" {
  (time_left, is_right) = each((0s, false), (1m, true), (744h, true), (745h, false))
  var start = sample_state()
  start.open_rounds.remove("games")
  expect is_right == is_allowed("ann", start: start, db => {
    db.put_round("games", Round { id: "next", question: "Pub?", deadline: due_in(time_left) })
    db.starts.put("ann", today_with(1))
  })
}

test "a round is drawn with no host just from its deadline on, and then by no host" {
  (deadline, is_due) =
    each<(Deadline?, Bool)>((due_in(0s), true), (due_in(1ms), false), (none, false))
  round = sample_with(deadline)
  expect is_due == is_allowed(each("", "ann"), start: state_with(round), db => {
    force_draw(edit db, round.id, round, none)
  })

  expect not is_allowed(
    "ann",
    start: state_with(sample_with(due_in(0s))),
    db => force_draw(edit db, round.id, sample_with(due_in(0s)), "ann"),
  )
}

test "from its deadline on, nobody changes a round or calls it off" {
  (time_left, is_open) = each((1ms, true), (0s, false))
  round = sample_with(due_in(time_left))
  var start = state_with_entry(), moved = copy round
  start.put_round("games", round)
  moved.cast("bo", "Risk")
  expect is_open == is_allowed("bo", start: copy start, db => db.put_round("games", moved))
  expect is_open == is_allowed("ann", start: copy start, db => db.open_rounds.remove("games"))
  expect is_open == may_move("ann", due_in(time_left), due_in(1h))
  expect not is_allowed("", start: start, db => force_draw(edit db, round.id, moved, none))
}

test "an empty round only ends by itself at its deadline" {
  (time_left, is_due) = each((1ms, false), (0s, true))
  empty = Round { id: "round", question: "Pub?", deadline: due_in(time_left) }
  expect is_due == is_allowed("", start: state_with(empty), db => db.open_rounds.remove("games"))
}

test "a host draws before the deadline only if every member has a ballot" {
  absent = each("ann", "bo", "cy", "nobody")
  var round = sample_with(due_in(1ms))
  for voter in ["ann", "bo", "cy"] { round.cast(voter, "Azul") }
  round.take_back(absent)
  expect (absent == "nobody") == is_allowed("ann", start: state_with(round), db => {
    force_draw(edit db, round.id, round, "ann")
  })
}

test "a group is only told that nobody voted if that's so" {
  empty = Round { id: "round", question: "Pub?", deadline: due_in(0s) }
  truth = SavedEmptyRound { round_id: "round", deadline: Moment.epoch() }
  (round, notice, is_true) = each(
    (empty, truth, true),
    (empty, SavedEmptyRound { ..truth, round_id: "another" }, false),
    (empty, SavedEmptyRound { ..truth, deadline: due_in(-1h).at }, false),
    (
      Round { ..empty, deadline: due_in(1h) },
      SavedEmptyRound { ..truth, deadline: due_in(1h).at },
      false,
    ),
    (sample_with(due_in(0s)), truth, false),
  )
  expect is_true == is_allowed("", start: state_with(round), db => {
    db.latest_empty.put("games", Private("games", notice))
  })
}

// ## Repeats

fn weekly(time_left: Duration, empty_rounds: Int = 0) -> Deadline {
  Deadline {
    ..due_in(time_left),
    repeat: Repeat { saved_schedule: SavedSchedule(friday()), winners_rest: true, empty_rounds },
  }
}

fn true_next() -> Round {
  Round { ..sample_with(weekly(168h)), id: "next", ballots: Map() }
}

// Whether `next` may open as `was` is drawn with no host.
fn may_open_after(was: Round, next: Round) -> Bool {
  is_allowed("", start: state_with(was), db => {
    if was.ballots.size > 0 { force_draw(edit db, was.id, was, none) }
    db.put_round("games", next)
  })
}

test "a round only opens by itself as a repeating one reaches its deadline, in a group that's open" {
  was = sample_with(weekly(0s))
  expect may_open_after(was, true_next())
  expect not may_open_after(sample_with(each(due_in(0s), weekly(1ms))), true_next())
  expect not may_open_after(Round { ..sample_with(weekly(1ms)), ballots: Map() }, true_next())

  var closed = state_with(Round { ..was, ballots: Map() })
  for person in ["ann", "bo", "cy"] { closed.memberships.remove(("games", person)) }
  expect not is_allowed("", start: closed, db => {
    db.put_round("games", Round { ..true_next(), deadline: weekly(168h, empty_rounds: 1) })
  })
}

test "a repeat's next round has no ballots, and nothing that the last one didn't" {
  uno = Resting { name: "Uno", suggestion: Suggestion { suggested_by: "bo", note: "" } }
  usual = Repeat { saved_schedule: SavedSchedule(friday()), winners_rest: true }
  var next = true_next()
  match each(0..9) {
    0 => next.id = "round"
    1 => next.question = "Pub?"
    2 => next.cast("bo", "Azul")
    3 => next.suggest(uno.name, uno.suggestion)
    4 => next.deadline = weekly(23h)
    5 => next.deadline = due_in(168h)
    6 => next.deadline = Deadline { ..due_in(168h), repeat: Repeat { ..usual, resting: uno } }
    7 => next.deadline = Deadline {
      ..due_in(168h),
      repeat: Repeat { ..usual, winners_rest: false },
    }
    else => {
      repeat = Repeat { ..usual, saved_schedule: SavedSchedule(wall_time("2027-03-06 18:00")) }
      next.deadline = Deadline { ..due_in(168h), repeat }
    }
  }

  expect not may_open_after(sample_with(weekly(0s)), next)
}

test "a repeat counts its empty rounds, and doesn't outlast the third" {
  (earlier, counted, is_right) = each((0, 1, true), (1, 2, true), (1, 1, false), (2, 3, false))
  was = Round { ..sample_with(weekly(0s, empty_rounds: earlier)), ballots: Map() }
  expect is_right
    == may_open_after(was, Round { ..true_next(), deadline: weekly(168h, empty_rounds: counted) })
}

test "a repeat doesn't run out unsaid, and a group isn't told that it has when it hasn't" {
  (deadline, is_told, is_right) = each(
    (weekly(0s, empty_rounds: 2), true, true),
    (weekly(0s, empty_rounds: 2), false, false),
    (weekly(0s, empty_rounds: 1), true, false),
    (weekly(0s, empty_rounds: 1), false, false),
    (due_in(0s), true, false),
    (due_in(0s), false, true),
  )
  notice = SavedEmptyRound { round_id: "round", deadline: Moment.epoch(), ended_repeat: is_told }
  empty = Round { id: "round", question: "Pub?", deadline }
  expect is_right == is_allowed("", start: state_with(empty), db => {
    db.latest_empty.put("games", Private("games", notice))
    db.open_rounds.remove("games")
  })
}

test "a repeat's round is the only one that isn't counted" {
  was = sample_with(weekly(0s))
  expect not is_allowed("ann", start: state_with(was), db => {
    force_draw(edit db, was.id, was, none)
    db.put_round("games", true_next())
    db.put_group("walks", state.Group { name: "Walks", invitation_code: "walk" })
  })
}

test "nobody draws a repeating round early, or makes an open one repeat" {
  var round = sample_with(weekly(1h))
  for voter in ["ann", "cy"] { round.cast(voter, "Azul") }
  expect not is_allowed("ann", start: state_with(round), db => {
    force_draw(edit db, round.id, round, "ann")
  })

  expect not may_move("ann", due_in(1h), weekly(1h))
}

test "only a host stops a repeat, and that keeps the deadline" {
  expect may_move("ann", weekly(2h), due_in(2h))
  expect not may_move(each("bo", ""), weekly(2h), due_in(2h))
  expect not may_move("ann", weekly(2h), each<Deadline?>(due_in(1h), none))
}

// ## Changing the schedule

fn on_sundays(time_left: Duration, winners_rest: Bool = true, empty_rounds: Int = 0) -> Deadline {
  saved_schedule = SavedSchedule(wall_time("2027-03-07 12:00"))
  Deadline { ..due_in(time_left), repeat: Repeat { saved_schedule, winners_rest, empty_rounds } }
}

test "only a host changes a schedule, before the deadline, and without bringing that forward" {
  expect may_move("ann", weekly(2h), on_sundays(each(2h, 3h)))
  expect not may_move(each("bo", ""), weekly(2h), on_sundays(each(2h, 3h)))
  expect not may_move("ann", weekly(2h), on_sundays(1h))
  expect not may_move("ann", weekly(0s), on_sundays(3h))
}

test "changing a schedule keeps the rest of the repeat" {
  var with_resting = on_sundays(3h)
  if edit with_resting.repeat is some(repeat) {
    repeat.resting = Resting {
      name: "Uno",
      suggestion: Suggestion { suggested_by: "bo", note: "" },
    }
  }

  changed = each(with_resting, on_sundays(3h, winners_rest: false), on_sundays(3h, empty_rounds: 1))
  expect not may_move("ann", weekly(2h), changed)
}

test "what a host could do by itself is refused as part of changing a schedule" {
  (deadline, is_alone) = each((weekly(2h), true), (on_sundays(3h), false))
  extra = each(0..5)
  var start = state_with(sample_with(weekly(2h)))
  start.memberships.insert(("walks", "ann"), :host)
  if extra == 4 { start.put_round("walks", sample_round()) }
  expect is_alone == is_allowed("ann", start: start, db => {
    var round = sample_with(deadline)
    match extra {
      0 => round.question = "Pub?"
      1 => round.withdraw("Risk")
      2 => round.cast("ann", "Risk")
      3 => {
        db.put_round("walks", Round { id: "walk", question: "Where?" })
        db.starts.put("ann", today_with(1))
      }
      else => {
        drawn = sample_round().draw(0, "ann", Moment.epoch())
        db.draws.insert(("walks", drawn.round.id), Private("walks", drawn))
        db.open_rounds.remove("walks")
      }
    }

    db.put_round("games", round)
  })
}
