// What a group's main screen shows as its rounds end and open: the notice, the layout and the
// reveal.
import test_tabs { css }
import server/scenarios { wait }
import ./ballots
import ./main { play }
import ./scenes {
  calling_off, club_with_two_hosts, current_round, drawing, friday, new_club, nobody_voted_on,
  repeat_has_ended, round_of_games, skip_to, time_until, vote,
}

const called_off = "A host called off the round, so nothing was drawn."

test "the notice of a repeat's end gives way to a later round, and comes back if that's called off"
    with scenarios, test_tabs {
  play(() => {
    club = club_with_two_hosts()
    first = round_of_games(club, until: friday(), repeats: true)
    cy = club.cy.open_tab("/groups/{club.id}")
    for deadline in ["2027-03-05 23:00", "2027-03-12 23:00", "2027-03-19 22:00"] {
      skip_to(deadline)
    }

    whole: Text = "{nobody_voted_on("Mar 19")} {repeat_has_ended}"
    expect cy.texts(css(".alert")) == [whole]

    last = round_of_games(club)
    wait(2s)
    expect cy.count(css(".alert")) == 0
    club.ann.send(calling_off(club.id, last, 0))
    wait(2s)
    expect cy.texts(css(".alert")) == [called_off]
    cy.reload()
    expect cy.texts(css(".alert")) == [whole]

    expect club.cy.send(Server.ballots.cast(club.id, first, "Azul")) fails e
      and e.message == "That round has ended, and nothing was drawn."
    expect club.cy.send(Server.ballots.cast(club.id, last, "Azul")) fails e
      and e.message == "That round has been called off."
  })
}

test "a round with no deadline clears the notice, and has the last winner in one line"
    with scenarios, test_tabs {
  play(() => {
    club = club_with_two_hosts()
    round_id = round_of_games(club)
    vote(club, club.cy, "Azul")
    club.ann.send(drawing(club.id, round_id, 1))
    _ = round_of_games(club, until: friday())
    cy = club.cy.open_tab("/groups/{club.id}")
    skip_to("2027-03-05 23:00")
    expect cy.texts(css(".alert, .eyebrow"))
      == [nobody_voted_on("Mar 5"), "The result from Mar 1, 2027"]

    _ = round_of_games(club)
    wait(2s)
    expect cy.count(css(".alert")) == 0 and cy.count(css(".latest-result")) == 0
    expect cy.is_visible("Last time, the hat chose Azul.")
  })
}

test "a host who watches a deadline's draw is offered the next round once it's revealed"
    with scenarios, test_tabs {
  play(() => {
    club = club_with_two_hosts()
    _ = round_of_games(club, until: friday())
    vote(club, club.cy, "Azul")
    skip_to("2027-03-05 22:59")
    ann = club.ann.open_tab("/groups/{club.id}")
    wait(time_until("2027-03-05 23:00") + 1s)
    expect ann.is_visible("Time's up. Drawing…") and not ann.is_visible("Next round")
    for pause in [3s, 1m] {
      wait(pause)
      expect ann.is_visible("Next round") and ann.count(css(".alert")) == 0
      expect ann.texts(css(".drawn-slip > *")) == ["Azul", "Cy's ballot"]
    }
  })
}

test "a repeat's hat is shaken for two seconds and its result shown for four, unless no round follows"
    with scenarios, test_tabs {
  is_next_called_off = each(false, true)
  play(() => {
    club = new_club()
    _ = round_of_games(club, until: friday(), repeats: true)
    vote(club, club.cy, "Azul")
    skip_to("2027-03-05 22:59")
    bo = club.bo.open_tab("/groups/{club.id}")
    wait(time_until("2027-03-05 23:00") + 1s)
    if is_next_called_off {
      club.ann.send(calling_off(club.id, current_round(club).id, 0))
    }

    for (since_deadline, is_shaking, has_next_round) in [
      (1900ms, true, false),
      (2500ms, false, false),
      (5900ms, false, false),
      (6500ms, false, not is_next_called_off),
    ] {
      wait(time_until("2027-03-05 23:00") + since_deadline)
      expect bo.is_visible("Time's up. Drawing…") == is_shaking
      expect bo.is_visible("Voting is open") == has_next_round
      expect bo.is_visible("Cy's ballot") == not (is_shaking or has_next_round)
      expect bo.count(css(".alert")) == 0
    }
  })
}
