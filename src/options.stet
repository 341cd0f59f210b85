// Suggesting options in the open round, and withdrawing them.
import calls
import server/backend { Tx, User }
import ./access
import ./round { Note, OptionName, Suggestion, single_spaced }
import ./state { State }

export mutation suggest(
  user: User,
  edit db: State,
  edit tx: Tx,
  group_id: Text,
  round_id: Text,
  name: OptionName,
  note: Note = "",
) {
  var round = access.round_to_change(db, access.viewer(db, user, group_id), round_id, tx.now)
  round.suggest(single_spaced(name), Suggestion { suggested_by: user.id, note })
  db.put_round(group_id, round)
}

export mutation withdraw(
  user: User,
  edit db: State,
  edit tx: Tx,
  group_id: Text,
  round_id: Text,
  name: Text,
) {
  claim if succeeds {
    db.round_in(group_id) is some(updated) and not updated.options.has(name)
  }

  viewer = access.viewer(db, user, group_id)
  var round = access.round_to_change(db, viewer, round_id, tx.now)
  suggestion = round.options.get(name) else return
  if not viewer.may_withdraw(suggestion) {
    fail calls.forbidden("Only a host, or whoever suggested an option, can withdraw it.")
  }

  round.withdraw(name)
  db.put_round(group_id, round)
}
