// What a group's draws add up to.
import server/backend { User }
import ../share/fairness { Chance }
import ./access
import ./account
import ./standings
import ./state { State }

// A voter or an option, with its chance in each of its rounds, oldest first.
pub data Standing { key id: Text, name: Text, chances: List<Chance>, is_me: Bool = false }

// Everyone who has had a ballot in a drawn round, including those who have since left.
export query voters(user: User, db: State, group_id: Text) -> List<Standing> {
  viewer = access.viewer(db, user, group_id)
  standings.by_voter(access.draws(db, viewer)).map((id, chances) => {
    suffix = if id == viewer.id {
      " (you)"
    } else if db.is_member(group_id, id) {
      ""
    } else {
      " (left)"
    }

    Standing { id, name: account.name_of(db, id) + suffix, chances, is_me: id == viewer.id }
  })
}

export query options(user: User, db: State, group_id: Text) -> List<Standing> {
  draws = access.draws(db, access.viewer(db, user, group_id))
  standings.by_option(draws).map((name, chances) => Standing { id: name, name, chances })
}
