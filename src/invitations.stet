// A group's invitation link, which its hosts hand out, and joining by it.
import server/backend { Tx, User }
import server/private_rows { Private }
import ./access
import ./state { Group, State }

// What someone who holds a link may know before they join.
pub data Invitation { group_name: Text, member_count: Int, is_member: Bool }

// Returns none to a member who isn't a host.
export query current_code(user: User, db: State, group_id: Text) -> Text? {
  claim succeeds == db.is_member(group_id, user.id)
  claim if succeeds {
    result == if db.is_host(group_id, user.id) { db.code_of(group_id) } else { none }
  }

  viewer = access.viewer(db, user, group_id)
  if not viewer.is_host { return none }
  access.whole_group(db, viewer, :invite).invitation_code
}

export mutation replace_code(user: User, edit db: State, edit tx: Tx, group_id: Text) {
  renew(edit db, edit tx, access.viewer(db, user, group_id))
}

// Gives the group a new code, which ends every link that has the old one.
pub fn renew(edit db: State, edit tx: Tx, host: access.Viewer) {
  claim if succeeds {
    any Tx.new_id(_) returned code { db.code_of(host.group_id) == code }
  }

  group = access.whole_group(db, host, :invite)
  db.put_group(host.group_id, Group { ..group, invitation_code: tx.new_id() })
}

export query preview(user: User, db: State, group_id: Text, code: Text) -> Invitation {
  Invitation {
    group_name: access.invited_group_name(db, group_id, code),
    member_count: db.member_count(group_id),
    is_member: db.is_member(group_id, user.id),
  }
}

export mutation accept(user: User, edit db: State, group_id: Text, code: Text) {
  claim succeeds == ((old db).code_of(group_id) == code and (old db).host_count(group_id) > 0)
  claim if succeeds { db.is_member(group_id, user.id) }
  claim db.is_host(group_id, user.id) == (old db).is_host(group_id, user.id)

  _ = access.invited_group_name(db, group_id, code)

  // A host who opens their own link has to stay a host.
  if db.is_member(group_id, user.id) { return }
  db.memberships.insert((group_id, user.id), :member)
  db.codes_given.put((group_id, user.id), Private(group_id, code))
}
