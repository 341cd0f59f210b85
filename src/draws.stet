// Drawing a round, and the results of those that have been drawn.
import calls
import calls { Seen }
import server/backend { After, Tx, User }
import server/private_rows { Private }
import ./access
import ./access { Viewer }
import ./account
import ./round { Draw, Round }
import ./state { State }
import ./tally { HatCount, Tally, Voter }
import ./ticket { Ticket }

// The ticket is picked first, from as many as the host saw ballots. `save` refuses it unless the
// hat holds just that many, so none is left out.
export mutation draw(_user: User, group_id: Text, seen: Seen<HatCount>) -> After<Drawing, ()> {
  claim Ticket.pick.calls.size == 1 and Random.below.calls.size == 1
  claim before Random.below(tickets) { tickets == seen.value.ballots }
  claim after Ticket.pick(_) returned ticket {
    succeeds and identical(result, After<Drawing, ()>(Drawing { group_id, seen, ticket }))
  }

  After(Drawing { group_id, seen, ticket: Ticket.pick(seen.value.ballots) })
}

data Drawing { group_id: Text, seen: Seen<HatCount>, ticket: Ticket }

Drawing is backend.Change {
  fn save(self, user: User, edit db: State, edit tx: Tx) {
    // The ticket is used as it was picked, on a hat of the size that it was picked for.
    claim before Round.draw(hat, ticket, _, _) {
      ticket == @ticket.number and hat.ballots.size == @seen.value.ballots
    }

    // What's saved is the hat as it stood, and the ballot that the ticket picks from it.
    spec hat = (old db).round_in(@group_id)
    claim if succeeds {
      hat is some(was)
        and 0 <= @ticket.number < was.ballots.size
        and db.draw_in(@group_id, was.id) is some(saved)
        and identical(saved, was.draw(@ticket.number, user.id, old tx.now))
    }

    // Whether a host can draw doesn't depend on the ticket. So a result that's unwelcome can't be
    // turned into a refusal, for another try.
    claim succeeds
      == ((old db).is_host(@group_id, user.id)
        and hat is some(was)
        and was.id == @seen.value.round_id
        and not was.is_due(old tx.now)
        and was.ballots.size == @seen.value.ballots
        and was.ballots.size > 0
        and not was.repeats()
        and (was.deadline is none or (old db).has_everyone_voted(@group_id, was)))

    host = access.viewer(db, user, @group_id)
    host.permit(:draw)
    round = access.round_to_change(db, host, @seen.value.round_id, tx.now)
    if round.repeats() {
      fail calls.invalid(
        "A round that repeats is only drawn at its deadline. Stop the repeat first."
      )
    }

    if round.deadline is not none and not db.has_everyone_voted(@group_id, round) {
      fail calls.invalid(
        "Not everyone has voted, so this round can't be drawn before its deadline."
      )
    }

    if round.ballots.size == 0 {
      fail calls.invalid("The hat is empty. Someone has to vote first.")
    }

    @seen.check_unchanged(
      HatCount { round_id: round.id, ballots: round.ballots.size },
      message: "The number of ballots has just changed, so nothing was drawn. Press again to draw.",
    )

    drawn = round.draw(@ticket.number, host.id, tx.now)
    db.draws.insert((@group_id, round.id), Private(@group_id, drawn))
    db.open_rounds.remove(@group_id)
  }
}

pub data Outcome {
  round: Tally,
  winner: Text,
  drawn_voter: Voter,
  drawn_by: Text?,  // the host, or none if it was drawn at its deadline
  drawn_at: Moment,
}

spec fn Outcome.shows(self, drawn: Draw, viewer_id: Str) -> Bool {
  @round.shows(drawn.round, viewer_id)
    and @drawn_voter.id == drawn.drawn_voter
    and drawn.round.ballots.get(drawn.drawn_voter) == @winner
    and (@drawn_by is none) == (drawn.drawn_by is none)
}

export query latest(user: User, db: State, group_id: Text) -> Outcome? {
  claim succeeds == db.is_member(group_id, user.id)

  // That the draw it finds is the newest is only tested.
  claim if succeeds and result is some(outcome) {
    any access.latest_draw(_, _) returned some(drawn) { outcome.shows(drawn, user.id) }
  }

  viewer = access.viewer(db, user, group_id)
  describe(db, viewer, try access.latest_draw(db, viewer))
}

export query one(user: User, db: State, group_id: Text, round_id: Text) -> Outcome {
  spec saved = db.draw_in(group_id, round_id)
  claim succeeds == (db.is_member(group_id, user.id) and saved is not none)
  claim if succeeds { saved is some(drawn) and result.shows(drawn, user.id) }

  viewer = access.viewer(db, user, group_id)
  describe(db, viewer, access.draw(db, viewer, round_id))
}

fn describe(db: State, viewer: Viewer, drawn: Draw) -> Outcome {
  Outcome {
    round: Tally(db, viewer, drawn.round),
    winner: drawn.winner(),
    drawn_voter: Voter { id: drawn.drawn_voter, name: account.name_of(db, drawn.drawn_voter) },
    drawn_by: drawn.drawn_by.map(host => account.name_of(db, host)),
    drawn_at: drawn.drawn_at,
  }
}
