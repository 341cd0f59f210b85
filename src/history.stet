// What a group's draws add up to.
import fields
import server/backend { User }
import ../share/fairness { Chance }
import ./access
import ./account
import ./standings
import ./state { State }

// A voter or an option, with its chance in each of its rounds, oldest first.
pub data Standing {
  key id: Text,
  name: Text,
  chances: List<Chance>,
  thrown_out: Int = 0,
  is_me: Bool = false,
}

spec fn lists(rows: [Standing], chances: Map<Text, List<Chance>>) -> Bool {
  rows.map(row => row.id) == chances.keys() and rows.map(row => row.chances) == chances.values()
}

// Whether everyone in either Map has one row, with just their own figures.
spec fn lists_voters(
  rows: [Standing],
  chances: Map<Text, List<Chance>>,
  counts: Map<Text, Int>,
) -> Bool {
  rows.map(row => row.id) == chances.keys() + counts.keys().filter(id => not chances.has(id))
    and every row in rows {
      row.chances == (chances.get(row.id) else []) and row.thrown_out == (counts.get(row.id) else 0)
    }
}

// Everyone who has had a ballot in a drawn round, or one thrown out, including those who have since
// left.
export query voters(user: User, db: State, group_id: Text) -> List<Standing> {
  claim succeeds == db.is_member(group_id, user.id)
  claim before standings.by_voter(draws) { db.has_just_these_draws(group_id, draws) }
  claim before standings.thrown_out_by_voter(entries) {
    db.has_just_these_thrown_out(group_id, entries)
  }

  claim if succeeds {
    any standings.by_voter(_) returned chances {
      any standings.thrown_out_by_voter(_) returned counts { lists_voters(result, chances, counts) }
    }
  }

  viewer = access.viewer(db, user, group_id)
  chances = standings.by_voter(access.draws(db, viewer))
  counts = standings.thrown_out_by_voter(access.thrown_out(db, viewer))
  ids = chances.keys() + counts.keys().filter(id => not chances.has(id))
  ids.map(id => {
    suffix = if id == viewer.id {
      " (you)"
    } else if db.is_member(group_id, id) {
      ""
    } else {
      " (left)"
    }

    Standing {
      id,
      name: account.name_of(db, id) + suffix,
      chances: chances.get(id) else [],
      thrown_out: counts.get(id) else 0,
      is_me: id == viewer.id,
    }
  })
}

export query options(user: User, db: State, group_id: Text) -> List<Standing> {
  claim succeeds == db.is_member(group_id, user.id)
  claim before standings.by_option(draws) { db.has_just_these_draws(group_id, draws) }
  claim if succeeds {
    any standings.by_option(_) returned chances { lists(result, chances) }
  }

  draws = access.draws(db, access.viewer(db, user, group_id))
  standings.by_option(draws).map((name, chances) => Standing { id: name, name, chances })
}

pub data PastRound {
  id: Text,
  question: Text,
  winner: Text,
  odds: Chance,
  drawn_voter: Text,
  my_choice: Text?,
  drawn_at: Moment,
}

pub PastRound is fields.Fields

export query rounds(user: User, db: State, group_id: Text) -> List<PastRound> {
  claim succeeds == db.is_member(group_id, user.id)

  // Every drawn round is listed, with the result that was saved.
  claim if succeeds {
    any access.draws(_, _) returned draws {
      db.has_just_these_draws(group_id, draws)
        and result.size == draws.size
        and every i, drawn in draws {
          result[i].id == drawn.round.id
            and result[i].winner == drawn.winner()
            and result[i].odds == standings.chance_of(drawn, drawn.winner())
            and result[i].my_choice == drawn.round.ballots.get(user.id)
        }
    }
  }

  viewer = access.viewer(db, user, group_id)
  access.draws(db, viewer).map(drawn => PastRound {
    id: drawn.round.id,
    question: drawn.round.question,
    winner: drawn.winner(),
    odds: standings.chance_of(drawn, drawn.winner()),
    drawn_voter: account.name_of(db, drawn.drawn_voter),
    my_choice: drawn.round.ballots.get(viewer.id),
    drawn_at: drawn.drawn_at,
  })
}

pub type Reason = state.Reason

// The newest has the highest `place`. The voter and the host are given by name.
pub data ThrownOutBallot {
  place: Int,
  question: Text,
  voter: Text,
  choice: Text,
  host: Text,
  reason: Reason,
  thrown_at: Moment,
}

pub ThrownOutBallot is fields.Fields

export query thrown_out(user: User, db: State, group_id: Text) -> List<ThrownOutBallot> {
  claim succeeds == db.is_member(group_id, user.id)

  // Every thrown-out ballot is listed as it was recorded, and nothing else is.
  claim if succeeds {
    any access.thrown_out(_, _) returned entries {
      db.has_just_these_thrown_out(group_id, entries)
        and result.size == entries.size
        and every i, entry in entries {
          result[i].place == entry.place
            and result[i].question == entry.question
            and result[i].voter == account.name_of(db, entry.voter)
            and result[i].choice == entry.choice
            and result[i].host == account.name_of(db, entry.host)
            and result[i].reason == entry.reason
            and result[i].thrown_at == entry.thrown_at
        }
    }
  }

  access.thrown_out(db, access.viewer(db, user, group_id)).map(entry => ThrownOutBallot {
    place: entry.place,
    question: entry.question,
    voter: account.name_of(db, entry.voter),
    choice: entry.choice,
    host: account.name_of(db, entry.host),
    reason: entry.reason,
    thrown_at: entry.thrown_at,
  })
}
