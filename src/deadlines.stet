// What a host may do to a round's deadline, and what the app does when it comes.
import calls
import calls { Seen }
import server/backend { Tx, User }
import server/jobs
import server/private_rows { Private }
import ./access
import ./repeats
import ./round { Deadline }
import ./schedule { WallTime }
import ./state { State, Unvoted, database }
import ./ticket { Ticket }

export mutation postpone(
  user: User,
  edit db: State,
  edit tx: Tx,
  group_id: Text,
  round_id: Text,
  deadline: WallTime,
) {
  host = access.viewer(db, user, group_id)
  host.permit(:postpone)
  var round = access.round_to_change(db, host, round_id, tx.now)
  was = round.deadline else fail calls.invalid("This round has no deadline.")
  at = deadline.as_deadline(tx.now)
  if at <= was.at {
    fail calls.invalid("A deadline can only be moved to a later time.")
  }

  round.deadline = Deadline { ..was, at }
  db.put_round(group_id, round)
}

// The round that a host was told would be the repeat's last.
pub data LastRound { id: Text, deadline: Moment }

// If another host has just stopped it, there's nothing more to do.
export mutation stop_repeat(
  user: User,
  edit db: State,
  edit tx: Tx,
  group_id: Text,
  seen: Seen<LastRound>,
) {
  host = access.viewer(db, user, group_id)
  host.permit(:stop_repeat)
  var round = access.round_to_change(db, host, seen.value.id, tx.now)
  was = round.deadline else fail calls.invalid("This round has no deadline.")
  seen.check_unchanged(
    LastRound { id: round.id, deadline: was.at },
    message: "The deadline has just changed, so the repeat wasn't stopped.",
  )

  round.deadline = Deadline { ..was, repeat: none }
  db.put_round(group_id, round)
}

// A round in which nobody had voted by its deadline.
pub data EmptyRound { id: Text, deadline: Moment }

export query latest_empty(user: User, db: State, group_id: Text) -> EmptyRound? {
  claim succeeds == db.is_member(group_id, user.id)

  saved = try access.latest_unvoted(db, access.viewer(db, user, group_id))
  EmptyRound { id: saved.round_id, deadline: saved.deadline }
}

// Ends each round as it reaches its deadline, until the server stops. It begins with any that
// passed theirs while the server was down.
pub fn end_due_rounds() {
  jobs.when_due(database, db => db.open_rounds.times(it => it.deadline), end_round)
}

fn end_round(edit db: State, edit tx: Tx, group_id: Str) {
  // If the clock has just been set back, this is tried again later.
  round = access.due_round(db, group_id, tx.now) else return
  deadline = round.deadline else panic("a round that's due has a deadline")
  var winner: Text? = none
  if round.ballots.size > 0 {
    drawn = round.draw(Ticket.pick(round.ballots.size).number, none, tx.now)
    winner = drawn.winner()
    db.draws.insert((group_id, round.id), Private(group_id, drawn))
  } else {
    notice = Unvoted { round_id: round.id, deadline: deadline.at }
    db.unvoted.put(group_id, Private(group_id, notice))
  }

  next_id = tx.new_id()
  if next_id == round.id { panic("a new id differs from every earlier one") }

  // A group that has closed has no members, and its repeat ends here.
  match repeats.next_round(round, winner, next_id, tx.now) {
    some(next) if db.member_count(group_id) > 0 => db.put_round(group_id, next)
    else => db.open_rounds.remove(group_id)
  }
}
