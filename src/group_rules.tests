import server/private_rows { Private }
import ./roles { Role }
import ./state { Group, is_allowed }

test "only a host changes a group, and nobody deletes one" {
  renamed = Private("games", Group { name: "Films", invitation_code: "code" })
  expect is_allowed("ann", db => db.groups.put("games", renamed))
  expect not is_allowed(each("bo", "mal"), Role.admin.rank(), db => db.groups.put("games", renamed))
  expect not is_allowed("ann", db => db.groups.remove("games"))
  expect not is_allowed("ann", db => db.groups.put("another", renamed))
}

test "only a host gives a role or removes someone" {
  expect is_allowed("ann", db => db.memberships.put(("games", "bo"), :host))
  expect is_allowed(each("ann", "cy"), db => db.memberships.remove(("games", "cy")))
  expect is_allowed("di", db => db.memberships.put(("games", "di"), :member))
  expect not is_allowed("bo", db => db.memberships.put(("games", "bo"), :host))
  expect not is_allowed("di", db => db.memberships.put(("games", "di"), :host))
  expect not is_allowed("bo", db => db.memberships.put(("games", "di"), :member))
  expect not is_allowed("bo", db => db.memberships.remove(("games", "cy")))
}

test "a group that has members has a host" {
  expect not is_allowed("ann", db => db.memberships.put(("games", "ann"), :member))
  expect not is_allowed("ann", db => db.memberships.remove(("games", "ann")))
}
