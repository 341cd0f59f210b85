import server/private_rows { Private }
import server/saved_state
import ./allowance_rules { today_with }
import ./roles { Role }
import ./state { Group, database, is_allowed, sample_state }

// These two change "games" as the mutations do, but with none of their checks.
fn join(edit db: State, person_id: Str, code: Text, role: state.GroupRole = :member) {
  db.memberships.put(("games", person_id), role)
  db.codes_given.put(("games", person_id), Private("games", code))
}

pub fn expel(edit db: State, person_id: Str) {
  db.memberships.remove(("games", person_id))
  db.put_group("games", Group { name: "Games", invitation_code: "new code" })
}

test "only a host changes a group, and nobody deletes one" {
  renamed = Private("games", Group { name: "Films", invitation_code: "code" })
  expect is_allowed("ann", db => db.groups.put("games", renamed))
  expect not is_allowed(each("bo", "mal"), Role.admin.rank(), db => db.groups.put("games", renamed))
  expect not is_allowed("ann", db => db.groups.remove("games"))
  expect not is_allowed("ann", db => {
    db.groups.put("another", renamed)
    db.starts.put("ann", today_with(1))
  })
}

test "only a host gives a role or removes someone" {
  expect is_allowed("ann", db => db.memberships.put(("games", "bo"), :host))
  expect is_allowed("ann", db => expel(edit db, "cy"))
  expect is_allowed("cy", db => db.memberships.remove(("games", "cy")))
  expect is_allowed("di", db => join(edit db, "di", "code"))
  expect not is_allowed("bo", db => db.memberships.put(("games", "bo"), :host))
  expect not is_allowed("di", db => join(edit db, "di", "code", :host))
  expect not is_allowed("bo", db => join(edit db, "di", "code"))
  expect not is_allowed("bo", db => db.memberships.remove(("games", "cy")))
}

test "joining takes the group's current code" {
  expect not is_allowed("mal", db => db.memberships.put(("games", "mal"), :member))
  expect not is_allowed("mal", db => join(edit db, "mal", each("", "a guess", "CODE")))
  expect not is_allowed("ann", db => join(edit db, "di", "code"))
}

test "a code that someone once gave is no use after it's replaced" {
  var later = sample_state()
  join(edit later, "di", "code")
  expel(edit later, "di")
  expect not is_allowed("di", start: copy later, db => db.memberships.put(("games", "di"), :member))
  expect is_allowed("di", start: later, db => join(edit db, "di", "new code"))
}

test "a founder needs no code, but has to make the group" {
  expect not is_allowed("di", db => db.memberships.put(("walks", "di"), :host))
  expect is_allowed("di", db => {
    db.put_group("walks", Group { name: "Walks", invitation_code: "walk" })
    db.memberships.put(("walks", "di"), :host)
    db.starts.put("di", today_with(1))
  })
}

test "a group that everyone has left has no host for a newcomer" {
  var closed = sample_state()
  for person_id in ["ann", "bo", "cy"] { closed.memberships.remove(("games", person_id)) }
  expect not is_allowed(
    "ann",
    start: closed,
    db => join(edit db, "ann", "code", each(:member, :host)),
  )
}

test "removing someone replaces the invitation code" {
  expect not is_allowed("ann", db => db.memberships.remove(("games", "cy")))
}

test "a group that has members has a host" {
  expect not is_allowed("ann", db => db.memberships.put(("games", "ann"), :member))
  expect not is_allowed("ann", db => db.memberships.remove(("games", "ann")))
}

type Account = working | disabled | missing

test "a host only goes, or steps down, if another can sign in" {
  (account, is_leaving) = (each(Account.all), each(true, false))
  var tx = saved_state.fake_tx("ann", Moment.epoch()), before = sample_state()
  id = members.add_account(edit tx, "dinah", members.no_password(), database).id
  if account is :disabled {
    members.disable(edit tx, id, members.allowed_by_app(), database)
  }

  before.memberships.put(("games", if account is :missing { "bo" } else { id }), :host)

  var after = copy before
  if is_leaving {
    after.memberships.remove(("games", "ann"))
  } else {
    after.memberships.put(("games", "ann"), :member)
  }

  saved_state.run_rules(before, after, edit tx)
  expect (tx.broken_rule is none) == (account is :working)
}
