// Records the ballots that hosts throw out, for the history.
import server/private_rows { Private }
import ./access { Viewer }
import ./round { Round }
import ./rule_helpers { inside }
import ./state { Reason, State, ThrownOut }
import ./thrown_out_rules { describes }

// Does nothing if the voter has no ballot in the round, or has already had one thrown out of it.
pub fn record(edit db: State, host: Viewer, round: Round, voter: Str, reason: Reason, now: Moment) {
  spec key = (host.group_id, round.id, voter)
  claim db.thrown_out.differs_only_at(old db.thrown_out, key)
  claim if round.ballots.has(voter) and not (old db).thrown_out.has(key) {
    inside(db.thrown_out.row(key), host.group_id) is some(entry)
      and entry.voter == voter
      and entry.reason == reason
      and describes(entry, round, host.id, now)
  } else {
    identical(db.thrown_out, old db.thrown_out)
  }

  choice = round.ballots.get(voter) else return
  if db.thrown_out.has((host.group_id, round.id, voter)) { return }
  entry = ThrownOut {
    place: db.thrown_out.count_under(host.group_id),
    question: round.question,
    voter,
    choice,
    host: host.id,
    reason,
    thrown_at: now,
  }

  db.thrown_out.insert((host.group_id, round.id, voter), Private(host.group_id, entry))
}

pub fn record_called_off(edit db: State, host: Viewer, round: Round, now: Moment) {
  spec earlier = db.thrown_out
  for voter, _ in round.ballots {
    // Each voter so far has an entry, and each new entry is true.
    invariant every other, _ in round.ballots {
      _rest.has(other) or db.thrown_out.has((host.group_id, round.id, other))
    }

    invariant every key: (Text, Text, Text) {
      identical(db.thrown_out.row(key), earlier.row(key))
        or (inside(db.thrown_out.row(key), host.group_id) is some(entry)
          and key == (host.group_id, round.id, entry.voter)
          and entry.reason is :called_off
          and describes(entry, round, host.id, now))
    }

    record(edit db, host, round, voter, :called_off, now)
  }
}
