// The requests about a round's deadline and its repeat. due_rounds.stet ends the round when that
// deadline comes.
import calls
import calls { Seen }
import server/backend { Now, Tx, User }
import ./access
import ./round { Deadline, Repeat, Round }
import ./schedule { SavedSchedule, Schedule, WallTime }
import ./state { State }

// `seen` is the deadline that the host knew of.
export mutation postpone(
  user: User,
  edit db: State,
  edit tx: Tx,
  group_id: Text,
  round_id: Text,
  seen: Seen<Moment>,
  deadline: WallTime,
) {
  claim if succeeds { (old db).round_in(group_id)?.deadline?.at == seen.value }

  host = access.viewer(db, user, group_id)
  host.permit(:postpone)
  var round = access.round_to_change(db, host, round_id, tx.now)
  was = deadline_of(round)
  seen.check_unchanged(was.at)
  at = deadline.as_deadline(tx.now)
  if at <= was.at {
    fail calls.invalid("A deadline can only be moved to a later time.")
  }

  round.deadline = Deadline { ..was, at }
  db.put_round(group_id, round)
}

// The deadline that the open round would have, if a schedule were saved now.
pub data Preview { deadline: Moment, moves: Bool }

// The server works this out, since a device's clock and time zones may differ from its own.
export query preview_schedule(
  user: User,
  db: State,
  now: Now,
  group_id: Text,
  round_id: Text,
  schedule: Schedule,
) -> Preview {
  host = access.viewer(db, user, group_id)
  host.permit(:change_schedule)
  (at, repeat) = repeat_of(access.round_to_change(db, host, round_id, now))
  deadline = rescheduled(at, repeat, schedule, now).at
  Preview { deadline, moves: deadline != at }
}

// `seen` is the schedule that the host knew of, and `shown` the deadline in their form, if any.
export mutation change_schedule(
  user: User,
  edit db: State,
  edit tx: Tx,
  group_id: Text,
  round_id: Text,
  seen: Seen<Schedule>,
  schedule: Schedule,
  shown: Moment?,
) {
  spec hat = (old db).round_open_to(user.id, group_id, round_id, old tx.now)
  claim if succeeds {
    (old db).is_host(group_id, user.id) and hat?.schedule() == seen.value
  }

  // Nothing changes if it's refused, or if the repeat already has this schedule.
  claim if fails { identical(db, old db) }
  claim if succeeds and hat?.schedule() == schedule { identical(db, old db) }

  // The schedule is saved, and nothing else changes but the round's deadline.
  claim if succeeds {
    hat is some(was)
      and db.round_in(group_id) is some(updated)
      and updated.schedule() == schedule
      and identical(updated, Round { ..was, deadline: updated.deadline })
      and db.open_rounds.differs_only_at(old db.open_rounds, group_id)
      and identical(db, State { ..old db, open_rounds: db.open_rounds })
  }

  // Nobody loses time in which to vote, and a host who likes the odds can't set off the draw.
  claim if succeeds {
    hat?.deadline is some(earlier)
      and db.round_in(group_id)?.deadline is some(later)
      and later.at >= earlier.at
      and later.at > old tx.now
      and (later.at == earlier.at or later.at <= old tx.now + 24h * 31)
  }

  // A new schedule only gives the round a deadline that the host was shown.
  claim if succeeds and hat?.schedule() != schedule {
    db.round_in(group_id)?.deadline is some(later) and later.at == shown
  }

  // Whether winners rest, the one that's resting and the count of empty rounds all carry on.
  claim if succeeds {
    hat?.deadline?.repeat is some(earlier)
      and db.round_in(group_id)?.deadline?.repeat is some(later)
      and identical(later, Repeat { ..earlier, saved_schedule: later.saved_schedule })
  }

  host = access.viewer(db, user, group_id)
  host.permit(:change_schedule)
  var round = access.round_to_change(db, host, round_id, tx.now)
  prove hat is some(open) and identical(open, round)
  (at, repeat) = repeat_of(round)
  seen.check_unchanged(repeat.schedule())
  if schedule == repeat.schedule() { return }
  deadline = rescheduled(at, repeat, schedule, tx.now)
  if deadline.at != shown {
    fail calls.invalid(
      "That would give a deadline that you hadn't been shown, so nothing was saved. Check it, and press again."
    )
  }

  round.deadline = deadline
  db.put_round(group_id, round)
}

fn deadline_of(round: Round) -> Deadline {
  round.deadline else fail calls.invalid("This round has no deadline.")
}

// Returns when the round is due, and its repeat.
fn repeat_of(round: Round) -> (Moment, Repeat) {
  deadline = deadline_of(round)
  repeat = deadline.repeat
    else fail calls.invalid("This round doesn't repeat, so it has no schedule to change.")
  (deadline.at, repeat)
}

// What saving `schedule` makes of a repeating deadline that's due `at`.
fn rescheduled(at: Moment, repeat: Repeat, schedule: Schedule, now: Moment) -> Deadline {
  if schedule == repeat.schedule() { return Deadline { at, repeat } }

  // A time that has come this very instant is too late to be a deadline.
  next = schedule.next_from(now + 1us).wall_time

  // Nobody brings a deadline forward, so a time that's sooner has to wait for the next round.
  Deadline {
    at: max(at, next.as_deadline(now)),
    repeat: Repeat { ..repeat, saved_schedule: SavedSchedule(next) },
  }
}

// The round that a host was told would be the repeat's last.
pub data LastRound { id: Text, deadline: Moment }

// If another host has just stopped it, there's nothing more to do.
export mutation stop_repeat(
  user: User,
  edit db: State,
  edit tx: Tx,
  group_id: Text,
  seen: Seen<LastRound>,
) {
  host = access.viewer(db, user, group_id)
  host.permit(:stop_repeat)
  var round = access.round_to_change(db, host, seen.value.id, tx.now)
  was = deadline_of(round)
  seen.check_unchanged(
    LastRound { id: round.id, deadline: was.at },
    message: "The deadline has just changed, so the repeat wasn't stopped.",
  )

  round.deadline = Deadline { ..was, repeat: none }
  db.put_round(group_id, round)
}

// A round in which nobody had voted by its deadline, as the page is sent it.
pub data EmptyRound { id: Text, deadline: Moment, ended_repeat: Bool }

export query latest_empty(user: User, db: State, group_id: Text) -> EmptyRound? {
  claim succeeds == db.is_member(group_id, user.id)
  claim if succeeds {
    result?.ended_repeat == db.latest_empty_in(group_id)?.ended_repeat
  }

  saved = try access.latest_empty(db, access.viewer(db, user, group_id))
  EmptyRound { id: saved.round_id, deadline: saved.deadline, ended_repeat: saved.ended_repeat }
}
