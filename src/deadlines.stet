// What a host may do to a round's deadline, and what the app does when it comes.
import calls
import calls { Seen }
import server/backend { Now, Tx, User }
import server/jobs
import server/private_rows { Private }
import ./access
import ./repeats
import ./round { Deadline, Repeat, Round }
import ./schedule { Schedule, WallTime }
import ./state { State, Unvoted, database }
import ./ticket { Ticket }

// `seen` is the deadline that the host knew of.
export mutation postpone(
  user: User,
  edit db: State,
  edit tx: Tx,
  group_id: Text,
  round_id: Text,
  seen: Seen<Moment>,
  deadline: WallTime,
) {
  claim if succeeds { (old db).round_in(group_id)?.deadline?.at == seen.value }

  host = access.viewer(db, user, group_id)
  host.permit(:postpone)
  var round = access.round_to_change(db, host, round_id, tx.now)
  was = round.deadline else fail calls.invalid("This round has no deadline.")
  seen.check_unchanged(was.at)
  at = deadline.as_deadline(tx.now)
  if at <= was.at {
    fail calls.invalid("A deadline can only be moved to a later time.")
  }

  round.deadline = Deadline { ..was, at }
  db.put_round(group_id, round)
}

// The deadline that the open round would have, if a schedule were saved now.
pub data Preview { deadline: Moment, moves: Bool }

// The server works this out, since a device's clock and time zones may differ from its own.
export query preview_schedule(
  user: User,
  db: State,
  now: Now,
  group_id: Text,
  round_id: Text,
  schedule: Schedule,
) -> Preview {
  host = access.viewer(db, user, group_id)
  host.permit(:change_schedule)
  (at, repeat) = repeat_of(access.round_to_change(db, host, round_id, now))
  deadline = rescheduled(at, repeat, schedule, now).at
  Preview { deadline, moves: deadline != at }
}

// `seen` is the schedule that the host knew of, and `shown` the deadline in their form, if any.
export mutation change_schedule(
  user: User,
  edit db: State,
  edit tx: Tx,
  group_id: Text,
  round_id: Text,
  seen: Seen<Schedule>,
  schedule: Schedule,
  shown: Moment?,
) {
  spec hat = (old db).round_open_to(user.id, group_id, round_id, old tx.now)
  claim if succeeds {
    (old db).is_host(group_id, user.id) and hat?.schedule() == seen.value
  }

  // Nothing changes if it's refused, or if the repeat already has this schedule.
  claim if fails { identical(db, old db) }
  claim if succeeds and hat?.schedule() == schedule { identical(db, old db) }

  // The schedule is saved, and nothing else changes but the round's deadline.
  claim if succeeds {
    hat is some(was)
      and db.round_in(group_id) is some(now)
      and now.schedule() == schedule
      and identical(now, Round { ..was, deadline: now.deadline })
      and db.open_rounds.differs_only_at(old db.open_rounds, group_id)
      and identical(db, State { ..old db, open_rounds: db.open_rounds })
  }

  // Nobody loses time in which to vote, and a host who likes the odds can't set off the draw.
  claim if succeeds {
    hat?.deadline is some(earlier)
      and db.round_in(group_id)?.deadline is some(later)
      and later.at >= earlier.at
      and later.at > old tx.now
      and (later.at == earlier.at or later.at <= old tx.now + 24h * 31)
  }

  // A new schedule only gives the round a deadline that the host was shown.
  claim if succeeds and hat?.schedule() != schedule {
    db.round_in(group_id)?.deadline is some(later) and later.at == shown
  }

  // Whether winners rest, the one that's resting and the count of empty rounds all carry on.
  claim if succeeds {
    hat?.deadline?.repeat is some(earlier)
      and db.round_in(group_id)?.deadline?.repeat is some(later)
      and identical(later, Repeat { ..earlier, first: later.first })
  }

  host = access.viewer(db, user, group_id)
  host.permit(:change_schedule)
  var round = access.round_to_change(db, host, round_id, tx.now)
  prove hat is some(open) and identical(open, round)
  (at, repeat) = repeat_of(round)
  seen.check_unchanged(repeat.first.schedule())
  if schedule == repeat.first.schedule() { return }
  deadline = rescheduled(at, repeat, schedule, tx.now)
  if deadline.at != shown {
    fail calls.invalid(
      "That would give a deadline that you hadn't been shown, so nothing was saved. Check it, and press again."
    )
  }

  round.deadline = deadline
  db.put_round(group_id, round)
}

// Returns when the round is due, and its repeat.
fn repeat_of(round: Round) -> (Moment, Repeat) {
  deadline = round.deadline else fail calls.invalid("This round has no deadline.")
  repeat = deadline.repeat
    else fail calls.invalid("This round doesn't repeat, so it has no schedule to change.")
  (deadline.at, repeat)
}

// What saving `schedule` makes of a repeating deadline that's due `at`.
fn rescheduled(at: Moment, repeat: Repeat, schedule: Schedule, now: Moment) -> Deadline {
  if schedule == repeat.first.schedule() { return Deadline { at, repeat } }
  first = schedule.next_after(now)

  // Nobody brings a deadline forward, so a time that's sooner has to wait for the next round.
  Deadline { at: max(at, first.as_deadline(now)), repeat: Repeat { ..repeat, first } }
}

// The round that a host was told would be the repeat's last.
pub data LastRound { id: Text, deadline: Moment }

// If another host has just stopped it, there's nothing more to do.
export mutation stop_repeat(
  user: User,
  edit db: State,
  edit tx: Tx,
  group_id: Text,
  seen: Seen<LastRound>,
) {
  host = access.viewer(db, user, group_id)
  host.permit(:stop_repeat)
  var round = access.round_to_change(db, host, seen.value.id, tx.now)
  was = round.deadline else fail calls.invalid("This round has no deadline.")
  seen.check_unchanged(
    LastRound { id: round.id, deadline: was.at },
    message: "The deadline has just changed, so the repeat wasn't stopped.",
  )

  round.deadline = Deadline { ..was, repeat: none }
  db.put_round(group_id, round)
}

// A round in which nobody had voted by its deadline.
pub data EmptyRound { id: Text, deadline: Moment, ended_repeat: Bool }

export query latest_empty(user: User, db: State, group_id: Text) -> EmptyRound? {
  claim succeeds == db.is_member(group_id, user.id)
  claim if succeeds {
    result?.ended_repeat == db.unvoted_in(group_id)?.ended_repeat
  }

  saved = try access.latest_unvoted(db, access.viewer(db, user, group_id))
  EmptyRound { id: saved.round_id, deadline: saved.deadline, ended_repeat: saved.ended_repeat }
}

// Ends each round as it reaches its deadline, until the server stops. It begins with any that
// passed theirs while the server was down.
pub fn end_due_rounds() {
  jobs.when_due(database, db => db.open_rounds.times(it => it.deadline), end_round)
}

fn end_round(edit db: State, edit tx: Tx, group_id: Str) {
  spec hat = (old db).round_in(group_id)
  spec is_due = hat?.deadline is some(due) and due.at <= old tx.now

  // It never refuses, so a result that's unwelcome can't be turned down for another try.
  claim succeeds

  // One ticket is picked, from as many as there are ballots, and the ballot that it picks is saved.
  claim Random.below.calls.size <= 1
  claim before Random.below(tickets) { hat?.ballots.size == tickets }
  claim if is_due and hat is some(was) and was.ballots.size > 0 {
    any Ticket.pick(_) returned ticket {
      0 <= ticket.number < was.ballots.size
        and db.draw_in(group_id, was.id) is some(saved)
        and identical(saved, was.draw(ticket.number, none, old tx.now))
    }
  }

  // A repeat carries on, unless its group has closed or this is its third empty round in a row.
  claim if is_due and hat is some(was) {
    db.open_rounds.has(group_id)
      == (was.deadline?.repeat is some(repeat)
        and (was.ballots.size > 0 or repeat.empty_rounds < 2)
        and db.member_count(group_id) > 0)
  }

  // The proofs of `State.rules` go by this claim.
  claim if is_due and hat is some(was) and was.ballots.size > 0 {
    db.draws.differs_only_at(old db.draws, (group_id, was.id))
      and db.draw_in(group_id, was.id) is some(saved)
      and identical(saved.round, was)
      and saved.drawn_by is none
      and db.round_in(group_id)?.id != was.id
  } else {
    identical(db.draws, old db.draws)
  }

  // If the clock has just been set back, this is tried again later.
  round = access.due_round(db, group_id, tx.now) else return
  deadline = round.deadline else panic("a round that's due has a deadline")
  var winner: Text? = none
  if round.ballots.size > 0 {
    drawn = round.draw(Ticket.pick(round.ballots.size).number, none, tx.now)
    winner = drawn.winner()
    db.draws.insert((group_id, round.id), Private(group_id, drawn))
  }

  next_id = tx.new_id()
  if next_id == round.id { panic("a new id differs from every earlier one") }

  following = repeats.next_round(round, winner, next_id, tx.now)
  if winner is none {
    ended_repeat = round.repeats() and following is none
    notice = Unvoted { round_id: round.id, deadline: deadline.at, ended_repeat }
    db.unvoted.put(group_id, Private(group_id, notice))
  }

  // A group that has closed has no members, and its repeat ends here.
  match following {
    some(next) if db.member_count(group_id) > 0 => db.put_round(group_id, next)
    else => db.open_rounds.remove(group_id)
  }
}
