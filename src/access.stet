// Who may see and do what. Queries and mutations get their rows from these functions, and don't
// test the user themselves.
import calls
import server/backend { User }
import server/private_rows { Reader }
import ./state { Group, State }

// A member who is looking at one of their groups. Only this module can make one.
pub check Viewer {
  pub readonly id: Text,
  pub readonly group_id: Text,
  pub readonly is_host: Bool,
  reader: Reader,
}

// An outsider gets the same answer whether or not the group exists.
pub fn viewer(db: State, user: User, group_id: Str) -> Viewer {
  claim succeeds == db.is_member(group_id, user.id)
  claim if succeeds { result.reader.owner == group_id }

  role = db.memberships.get((group_id, user.id))
    else fail calls.not_found("You aren't in this group. Ask one of its hosts for a link.")
  Viewer { id: user.id, group_id, is_host: role is :host, reader: private_rows.read_as(group_id) }
}

pub fn own_group_ids(db: State, user: User) -> List<Text> {
  db.memberships.all_with_key(it => it.person, user.id).keys().map(((group_id, _)) => group_id)
}

pub fn group_name(db: State, member: Viewer) -> state.GroupName { group(db, member).name }

fn group(db: State, member: Viewer) -> Group {
  stored = db.groups.get(member.group_id) else panic("a group is never deleted")
  stored.read(member.reader) else panic("a group owns its row")
}
