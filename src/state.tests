// These tests, and those of the rules' own files, break each rule on purpose. The mutations never
// do, so nothing else would notice if a rule were weakened or removed.
import ./round { round_with }

pub fn sample_round() -> Round { round_with([("bo", "Azul")]) }

// Ann hosts the group "games", whose other members are Bo and Cy.
pub fn sample_state() -> State {
  var sample = State {}
  sample.groups.insert("games", Private("games", Group { name: "Games", invitation_code: "code" }))
  sample.memberships.insert(("games", "ann"), :host)
  sample.memberships.insert(("games", "bo"), :member)
  sample.memberships.insert(("games", "cy"), :member)
  sample.put_round("games", sample_round())
  sample
}

// Returns whether the rules let `user_id` make this edit to `start`, or else to the sample.
pub fn is_allowed(
  user_id: Str,
  role: Int = 0,
  take start: State? = none,
  make_edit: fn(edit State),
) -> Bool {
  before = start else sample_state()
  var after = copy before, tx = saved_state.fake_tx(user_id, Moment.epoch(), role)
  make_edit(edit after)
  saved_state.run_rules(before, after, edit tx)
  tx.broken_rule is none
}

test "only staff can set someone else's name" {
  expect is_allowed("ann", current => current.names.put("ann", "Ann"))
  expect not is_allowed("bo", current => current.names.put("ann", "Ann"))
  expect is_allowed("bo", Role.staff.rank(), current => current.names.put("ann", "Ann"))
}
