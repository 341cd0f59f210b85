// What several of the rules' files need to know about a change. Keep these for rules and claims, so
// that a slip in the code that they check can't change them as well.
import server/private_rows { Private }
import ./state { State }

// Looks inside a group's row. The claim in main.stet keeps this from anything but the rules.
pub fn inside<T: Copy + Owned>(stored: Private<T>?, group_id: Str) -> T? {
  (try stored).read(private_rows.read_as(group_id))
}

pub fn is_newly_drawn(before: State, after: State, group_id: Str, round_id: Str) -> Bool {
  after.draws.has((group_id, round_id)) and not before.draws.has((group_id, round_id))
}
