// A member's own ballot in the open round.
import server/backend { Tx, User }
import ./access
import ./state { State }

// If they've already voted, this moves their ballot.
export mutation cast(
  user: User,
  edit db: State,
  edit tx: Tx,
  group_id: Text,
  round_id: Text,
  option: Text,
) {
  spec open = (old db).round_open_to(user.id, group_id, round_id, old tx.now)
  claim succeeds == (open is some(was) and was.options.has(option))
  claim if succeeds { db.round_in(group_id)?.ballots.get(user.id) == option }

  var round = access.round_to_change(db, access.viewer(db, user, group_id), round_id, tx.now)
  round.cast(user.id, option)
  db.put_round(group_id, round)
}

export mutation take_back(user: User, edit db: State, edit tx: Tx, group_id: Text, round_id: Text) {
  spec open = (old db).round_open_to(user.id, group_id, round_id, old tx.now)
  claim succeeds == (open is not none)
  claim db.open_rounds.differs_only_at(old db.open_rounds, group_id)
  claim if open is some(was) {
    db.round_in(group_id) is some(updated)
      and not updated.ballots.has(user.id)
      and identical(updated.options, was.options)
  }

  var round = access.round_to_change(db, access.viewer(db, user, group_id), round_id, tx.now)
  round.take_back(user.id)
  db.put_round(group_id, round)
}
