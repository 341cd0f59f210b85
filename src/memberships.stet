// Who is in a group.
import server/backend { User }
import ./access
import ./account
import ./state { State }

pub data Member { key id: Text, name: Text, is_host: Bool, is_me: Bool }

export query list(user: User, db: State, group_id: Text) -> List<Member> {
  viewer = access.viewer(db, user, group_id)
  access.member_ids(db, viewer).map(id => Member {
    id,
    name: account.name_of(db, id),
    is_host: db.is_host(group_id, id),
    is_me: id == viewer.id,
  })
}
