// What a host may do to a round's deadline.
import calls
import server/backend { Tx, User }
import ./access
import ./round { Deadline }
import ./schedule { WallTime }
import ./state { State }

export mutation postpone(
  user: User,
  edit db: State,
  edit tx: Tx,
  group_id: Text,
  round_id: Text,
  deadline: WallTime,
) {
  host = access.viewer(db, user, group_id)
  host.permit(:postpone)
  var round = access.round_to_change(db, host, round_id)
  was = round.deadline else fail calls.invalid("This round has no deadline.")
  at = deadline.as_deadline(tx.now)
  if at <= was.at {
    fail calls.invalid("A deadline can only be moved to a later time.")
  }

  round.deadline = Deadline { ..was, at }
  db.put_round(group_id, round)
}
