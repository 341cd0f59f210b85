// Starting a group, renaming it, and the list of someone's groups.
import calls { Edit }
import server/backend { Tx, User }
import server/private_rows { Private }
import ./access
import ./access { Viewer }
import ./allowance
import ./state { Group, State }

pub type GroupName = state.GroupName

pub data GroupSummary { key id: Text, name: GroupName, member_count: Int, is_host: Bool }

// Where a group's choosing has got to.
pub type Activity =
  | unstarted
  | voting(question: Text, has_voted: Bool)
  | decided(winner: Text, drawn_at: Moment)

pub data ListedGroup { group: GroupSummary, activity: Activity }

export query mine(user: User, db: State) -> List<ListedGroup> {
  access.own_group_ids(db, user).map(id => {
    viewer = access.viewer(db, user, id)
    ListedGroup { group: summarize(db, viewer), activity: activity(db, viewer) }
  })
}

fn activity(db: State, viewer: Viewer) -> Activity {
  if access.open_round(db, viewer) is some(round) {
    return :voting(round.question, round.ballots.has(viewer.id))
  }

  drawn = access.latest_draw(db, viewer) else return :unstarted
  :decided(drawn.winner(), drawn.drawn_at)
}

export query one(user: User, db: State, group_id: Text) -> GroupSummary {
  summarize(db, access.viewer(db, user, group_id))
}

fn summarize(db: State, viewer: Viewer) -> GroupSummary {
  GroupSummary {
    id: viewer.group_id,
    name: access.group_name(db, viewer),
    member_count: db.member_count(viewer.group_id),
    is_host: viewer.is_host,
  }
}

// Returns the new group's id.
export mutation start(user: User, edit db: State, edit tx: Tx, name: GroupName) -> Text {
  claim if succeeds {
    any Tx.new_id(_) returned code { db.code_of(result) == code }
  }

  allowance.count_start(edit db, tx)
  id = tx.new_id()
  db.groups.insert(id, Private(id, Group { name, invitation_code: tx.new_id() }))
  db.memberships.insert((id, user.id), :host)
  id
}

export mutation rename(
  user: User,
  edit db: State,
  group_id: Text,
  name: Edit<GroupName>,
) -> GroupName {
  var group = access.whole_group(db, access.viewer(db, user, group_id), :rename_group)
  group.name = name.over(group.name)
  db.put_group(group_id, group)
  group.name
}
