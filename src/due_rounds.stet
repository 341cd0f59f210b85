// What the app does by itself when a round reaches its deadline. No request may reach this, so it
// has no exports, and main.stet claims that no route calls it.
import server/backend { Tx }
import server/jobs
import server/private_rows { Private }
import ./access
import ./deadline_rules { may_follow }
import ./repeats
import ./round { Round }
import ./state { SavedEmptyRound, State, database }
import ./ticket { Ticket }

// Ends each round as it reaches its deadline, until the server stops. It begins with any that
// passed theirs while the server was down.
pub fn end_due_rounds() {
  jobs.when_due(database, db => db.open_rounds.times(it => it.deadline), end_round)
}

fn end_round(edit db: State, edit tx: Tx, group_id: Str) {
  spec hat = (old db).round_in(group_id)
  spec is_due = hat?.deadline is some(due) and due.at <= old tx.now

  // It never refuses, so a result that's unwelcome can't be turned down for another try.
  claim succeeds

  // One ticket is picked, from as many as there are ballots, and the ballot that it picks is saved.
  claim Random.below.calls.size <= 1
  claim before Random.below(tickets) { hat?.ballots.size == tickets }
  claim if is_due and hat is some(was) and was.ballots.size > 0 {
    any Ticket.pick(_) returned ticket {
      0 <= ticket.number < was.ballots.size
        and db.draw_in(group_id, was.id) is some(saved)
        and identical(saved, was.draw(ticket.number, none, old tx.now))
    }
  }

  // A repeat carries on, unless its group has closed or this is its third empty round in a row.
  claim if is_due and hat is some(was) {
    db.open_rounds.has(group_id)
      == (was.deadline?.repeat is some(repeat)
        and (was.ballots.size > 0 or repeat.empty_rounds < 2)
        and db.member_count(group_id) > 0)
  }

  // The proofs of `State.rules` go by these claims.
  claim if is_due and hat is some(was) and was.ballots.size > 0 {
    db.draws.differs_only_at(old db.draws, (group_id, was.id))
      and db.draw_in(group_id, was.id) is some(saved)
      and identical(saved.round, was)
      and saved.drawn_by is none
      and db.round_in(group_id)?.id != was.id
  } else {
    identical(db.draws, old db.draws)
  }

  claim db.open_rounds.differs_only_at(old db.open_rounds, group_id)
  claim if is_due and hat is some(was) and db.round_in(group_id) is some(next) {
    may_follow(was, next, old tx.now)
  }

  // If the clock has just been set back, this is tried again later.
  round = access.due_round(db, group_id, tx.now) else return
  winner = draw_unless_empty(edit db, group_id, round, tx.now)
  following = repeats.next_round(round, winner, id_to_follow(edit tx, round), tx.now)
  if winner is none {
    record_empty(edit db, group_id, round, round.repeats() and following is none)
  }

  replace_round(edit db, group_id, following)
}

// Saves the result, and returns its winner.
fn draw_unless_empty(edit db: State, group_id: Str, round: Round, now: Moment) -> Text? {
  if round.ballots.size == 0 { return none }
  drawn = round.draw(Ticket.pick(round.ballots.size).number, none, now)
  db.draws.insert((group_id, round.id), Private(group_id, drawn))
  drawn.winner()
}

// Ids never repeat, but the prover doesn't know that. The check tells it that the round which has
// ended doesn't stay open under its own id, to be drawn again.
fn id_to_follow(edit tx: Tx, ended: Round) -> Text {
  id = tx.new_id()
  if id == ended.id { panic("a new id differs from every earlier one") }
  id
}

// The group's screen then says that nobody voted.
fn record_empty(edit db: State, group_id: Str, round: Round, ended_repeat: Bool) {
  deadline = round.deadline else panic("a round that's due has a deadline")
  empty = SavedEmptyRound { round_id: round.id, deadline: deadline.at, ended_repeat }
  db.latest_empty.put(group_id, Private(group_id, empty))
}

// A group that has closed has no members, and its repeat ends here.
fn replace_round(edit db: State, group_id: Str, take following: Round?) {
  match following {
    some(next) if db.member_count(group_id) > 0 => db.put_round(group_id, next)
    else => db.open_rounds.remove(group_id)
  }
}
