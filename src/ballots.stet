// A member's own ballot in the open round.
import server/backend { User }
import ./access
import ./state { State }

// If they've already voted, this moves their ballot.
export mutation cast(user: User, edit db: State, group_id: Text, round_id: Text, option: Text) {
  var round = access.round_to_change(db, access.viewer(db, user, group_id), round_id)
  round.cast(user.id, option)
  db.put_round(group_id, round)
}

export mutation take_back(user: User, edit db: State, group_id: Text, round_id: Text) {
  var round = access.round_to_change(db, access.viewer(db, user, group_id), round_id)
  round.take_back(user.id)
  db.put_round(group_id, round)
}
