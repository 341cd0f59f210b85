// Records the ballots that hosts throw out, for the history.
import server/private_rows { Private }
import ./access { Viewer }
import ./round { Round }
import ./state { Reason, State, ThrownOut }

// Does nothing if the voter has no ballot in the round, or has already had one thrown out of it.
pub fn record(edit db: State, host: Viewer, round: Round, voter: Str, reason: Reason, now: Moment) {
  choice = round.ballots.get(voter) else return
  if db.thrown_out.has((host.group_id, round.id, voter)) { return }
  entry = ThrownOut {
    place: db.thrown_out.count_under(host.group_id),
    question: round.question,
    voter,
    choice,
    host: host.id,
    reason,
    thrown_at: now,
  }

  db.thrown_out.insert((host.group_id, round.id, voter), Private(host.group_id, entry))
}
