// The rules about ballots that hosts throw out, which `State.rules` holds every change to. `actor`
// is whoever made the change.
import ./round { Round }
import ./rule_helpers { inside, is_newly_drawn }
import ./state { State, ThrownOut }

// This names the ways that a ballot may go unrecorded, so any new way to lose one needs an entry.
pub fn no_ballot_vanishes(before: State, after: State, actor: Str) -> Bool {
  after.open_rounds.all_changes(before.open_rounds, (group_id, old_row, new_row) => {
    was = inside(old_row, group_id) else return true
    if is_newly_drawn(before, after, group_id, was.id) { return true }
    hat = inside(new_row, group_id)
    was.ballots.all((voter, _) => {
      (hat is some(open) and open.id == was.id and (open.ballots.has(voter) or voter == actor))
        or after.thrown_out.has((group_id, was.id, voter))
    })
  })
}

pub fn entries_are_true(before: State, after: State, actor: Str, now: Moment) -> Bool {
  after.thrown_out.all_changes(before.thrown_out, (key, _, new_row) => {
    (group_id, round_id, voter) = key
    entry = inside(new_row, group_id) else return false
    was = inside(before.open_rounds.get(group_id), group_id) else return false
    hat = inside(after.open_rounds.get(group_id), group_id)
    has_happened = match entry.reason {
      :called_off => hat is none and not is_newly_drawn(before, after, group_id, round_id)
      :removed => voter != actor
        and not after.is_member(group_id, voter)
        and hat is some(open)
        and not open.ballots.has(voter)
    }

    has_happened
      and was.id == round_id
      and entry.voter == voter
      and before.is_host(group_id, actor)
      and describes(entry, was, actor, now)
  })
}

// Whether the entry is for a ballot that's in the round, and has that host and time.
pub fn describes(entry: ThrownOut, round: Round, host: Str, now: Moment) -> Bool {
  entry.question == round.question
    and round.ballots.get(entry.voter) == entry.choice
    and entry.host == host
    and entry.thrown_at == now
}
