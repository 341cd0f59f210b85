import calls { Edit, ExportCall }
import server/scenarios { kill, start }
import ./ballots { split_vote }
import ./groups { Club, new_club }
import ./main { play }
import ./options { round_of_games }
import ./rounds { current_round }

pub fn drawing(club: Club, round_id: Str, ballots: Int) -> ExportCall<()> {
  Server.draws.draw(club.id, Seen.of(HatCount { round_id, ballots }))
}

pub fn latest_outcome(club: Club) -> Outcome {
  club.ann.send(Server.draws.latest(club.id)) else panic("nothing has been drawn")
}

test "over 300 rounds, each of three ballots is drawn about a third of the time" with scenarios {
  set_time_limit(3m)
  play(() => {
    club = new_club()
    var times_drawn = Map<Text, Int>()
    for _ in 0..300 {
      club.ann.send(drawing(club, split_vote(club), 3))
      Outcome { winner, drawn_voter, .. } = latest_outcome(club)
      expect winner == if drawn_voter.name == "Bo" { "Azul" } else { "Catan" }
      times_drawn.get_or_insert(drawn_voter.name, 0) += 1
    }

    // The standard deviation is about 8, and this allows five of those.
    expect times_drawn.size == 3 and times_drawn.all((_, times) => 60 <= times <= 140)
  })
}

test "only a host draws, and not from an empty hat" with scenarios {
  play(() => {
    club = new_club()
    round_id = round_of_games(club)
    expect club.ann.send(drawing(club, round_id, each(0, 1))) fails e
      and e.message == "The hat is empty. Someone has to vote first."
    club.bo.send(Server.ballots.cast(club.id, round_id, "Azul"))
    expect club.bo.send(drawing(club, round_id, 1)) fails e and e.message == "Only a host can draw."
  })
}

test "a host can't favor the first ballots by miscounting the hat" with scenarios {
  play(() => {
    club = new_club()
    round_id = split_vote(club)
    for miscount in [-1, 0, 1, 2, 4, 1_000_000] {
      expect club.ann.send(drawing(club, round_id, miscount)) fails e
        and e.message.contains("nothing was drawn")
    }

    expect club.ann.send(Server.draws.latest(club.id)) is none
  })
}

test "a result stands, whatever is tried on its round, even after a restart" with scenarios {
  play(() => {
    club = new_club()
    (id, round_id) = (copy club.id, split_vote(club))
    club.ann.send(drawing(club, round_id, 3))
    (outcome, next_id) = (latest_outcome(club), split_vote(club))
    kill()
    start([])

    for call in [
      drawing(club, round_id, 3),
      Server.rounds.call_off(id, round_id),
      Server.ballots.cast(id, round_id, "Risk"),
      Server.ballots.take_back(id, round_id),
      Server.options.suggest(id, round_id, "Go"),
      Server.options.withdraw(id, round_id, "Risk"),
    ] {
      expect club.ann.send(call) fails e and e.message.contains("already been drawn")
    }

    rewording = Server.rounds.reword(id, round_id, Edit.of(outcome.round.question, "Pub?"))
    expect club.ann.send(rewording) fails e and e.message.contains("already been drawn")
    expect latest_outcome(club) == outcome and current_round(club).id == next_id
  })
}

test "a draw that's sent again after a crash or a failed disk is made once" with scenarios {
  play(() => {
    club = new_club()
    (round_id, same_call) = (split_vote(club), club.ann.with_header("idempotency-key", "draw"))
    _ = simulate(() => same_call.post_call(drawing(club, round_id, 3)))
    first_seen = club.ann.send(Server.draws.latest(club.id))
    same_call.send(drawing(club, round_id, 3))
    expect first_seen is none or first_seen == latest_outcome(club)
    expect club.bo.send(Server.rounds.current(club.id)) is none
  })
}
