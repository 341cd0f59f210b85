import server/scenarios
import ./ballots
import ./groups { Club, new_club }
import ./main { play, skip_to }
import ./options { round_of_games }
import ./rounds { current_round }
import ./schedule { friday, utc, wall_time }

// Opens a round in which Ann has suggested Catan, Azul and Risk, and returns its id.
pub fn round_until(club: Club, deadline: WallTime) -> Text {
  club.ann.send(Server.rounds.open(club.id, "What shall we play?", :no_options, deadline))
  round_id = current_round(club).id
  for name in ["Catan", "Azul", "Risk"] {
    club.ann.send(Server.options.suggest(club.id, round_id, name))
  }

  round_id
}

test "a deadline that's past, too far off or in an unknown zone opens no round" with scenarios {
  play(() => {
    club = new_club()
    for (deadline, refusal) in [
      (wall_time("2027-03-01 08:59"), "The deadline has to be in the future."),
      (wall_time("2027-04-01 10:00"), "The deadline has to be within 31 days."),
      (wall_time("2027-03-05 18:00", "Mars/Olympus"), "That time zone isn't known."),
    ] {
      expect club.ann.send(Server.rounds.open(club.id, "Pub?", :no_options, deadline)) fails e
        and e.message == refusal
    }

    expect club.ann.send(Server.rounds.current(club.id)) is none
  })
}

test "only a host postpones a deadline, and only to a later time within 31 days" with scenarios {
  play(() => {
    club = new_club()
    round_id = round_until(club, friday())
    april = Server.deadlines.postpone(club.id, round_id, wall_time("2027-04-01 08:00"))
    expect club.bo.send(april) fails e and e.message == "Only a host can postpone a deadline."
    for (shown, refusal) in [
      ("2027-03-04 23:00", "A deadline can only be moved to a later time."),
      ("2027-03-05 23:00", "A deadline can only be moved to a later time."),
      ("2027-04-01 10:00", "The deadline has to be within 31 days."),
    ] {
      expect club.ann.send(Server.deadlines.postpone(club.id, round_id, wall_time(shown))) fails e
        and e.message == refusal
    }

    expect current_round(club).deadline == utc("2027-03-05 23:00")
    club.ann.send(april)
    club.cy.send(Server.ballots.cast(club.id, round_id, "Azul"))
    skip_to("2027-03-06 12:00")
    expect current_round(club).id == round_id
    expect current_round(club).deadline == utc("2027-04-01 08:00")
  })
}

test "a round that has no deadline can't be given one" with scenarios {
  play(() => {
    club = new_club()
    expect club.ann.send(Server.deadlines.postpone(club.id, round_of_games(club), friday())) fails e
      and e.message == "This round has no deadline."
  })
}
