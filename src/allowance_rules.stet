// The rules about how fast one account may add to what's saved, which `State.rules` holds every
// change to. `actor` is whoever made the change.
import time
import ./rule_helpers { inside }
import ./state { State }

// A draw turns an open round into a result, so it adds nothing. Nor do thrown-out ballots, since a
// round that has been counted leaves at most one for each voter.
pub fn growth_is_counted(before: State, after: State, actor: Str, today: time.Date) -> Bool {
  uncounted = if draws_and_repeats(before, after) { 1 } else { 0 }
  added = groups_and_rounds(after) - groups_and_rounds(before) - uncounted
  added <= 0 or before.starts_on(actor, today) + added <= after.starts_on(actor, today) <= 100
}

// A repeat's next round counts toward nobody's day. It comes once a week, and only while people
// vote.
fn draws_and_repeats(before: State, after: State) -> Bool {
  after.draws.size() > before.draws.size()
    and after.draws.all_changes(before.draws, (key, _, new_row) => {
      (group_id, _) = key
      inside(new_row, group_id)?.round.repeats() == true and after.open_rounds.has(group_id)
    })
}

fn groups_and_rounds(db: State) -> Int {
  Int(db.groups.size()) + db.open_rounds.size() + db.draws.size()
}

pub fn only_own_count_rises(before: State, after: State, actor: Str, today: time.Date) -> Bool {
  after.starts.all_changes(before.starts, (person_id, _, _) => {
    person_id == actor and after.starts_on(actor, today) >= before.starts_on(actor, today)
  })
}
