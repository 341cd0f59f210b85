import calls { Edit }
import test_tabs { css }
import server/scenarios { TestClient, wait }
import ./account
import ./draws
import ./groups
import ./invitations
import ./main { play }
import ./memberships
import ./scenes {
  Club, calling_off, drawing, figures, fill_club, invitation_code, latest_outcome, leaving,
  new_club, next_day, own_id, regrouped, round_of_games, split_vote, vote,
}

// Plays a round that Ann and Cy are sure to win, without Bo, and then one in which they have two
// ballots to his one. Returns whether Bo won that.
fn play_two_rounds(club: Club) -> Bool {
  first = round_of_games(club)
  vote(club, club.ann, "Risk")
  vote(club, club.cy, "Risk")
  club.ann.send(drawing(club.id, first, 2))
  wait(24h)
  club.ann.send(drawing(club.id, split_vote(club), 3))
  latest_outcome(club).winner == "Azul"
}

test "the history sets each member's and each option's wins beside the odds"
    with scenarios, test_tabs {
  play(() => {
    club = new_club()
    has_bo_won = play_two_rounds(club)
    club.cy.send(leaving(club.id))
    tab = club.bo.open_tab("/groups/{club.id}/history")
    (majority, minority) = if has_bo_won {
      ("2 | 1 | 1.7 | −0.7 | 0", "1 | 1 | 0.3 | +0.7 | 0")
    } else {
      ("2 | 2 | 1.7 | +0.3 | 0", "1 | 0 | 0.3 | −0.3 | 0")
    }

    expect figures(tab) == ["Ann | {majority}", "Bo (you) | {minority}", "Cy (left) | {majority}"]

    tab.click("By option")
    (azul, catan) = if has_bo_won {
      ("2 | 1 | 0.3 | +0.7", "2 | 0 | 0.7 | −0.7")
    } else {
      ("2 | 0 | 0.3 | −0.3", "2 | 1 | 0.7 | +0.3")
    }

    expect figures(tab) == ["Azul | {azul}", "Catan | {catan}", "Risk | 2 | 1 | 1.0 | 0.0"]
  })
}

// Each result is certain. Bo alone votes in every third round, and Ann and Cy agree in the rest.
test "three years of weekly rounds are all in the history, in order, across a restart"
    with scenarios, test_tabs {
  set_time_limit(3m)
  play(() => {
    club = new_club()
    var played = List<Text>()
    for week in 0..156 {
      if week == 78 { next_day() }
      round_id = round_of_games(club)
      if week % 3 == 0 {
        vote(club, club.bo, "Azul")
        club.ann.send(drawing(club.id, round_id, 1))
      } else {
        vote(club, club.ann, "Catan")
        vote(club, club.cy, "Catan")
        club.ann.send(drawing(club.id, round_id, 2))
      }

      expect latest_outcome(club).round.id == round_id
      played.push(round_id)
    }

    expect club.bo.send(Server.history.rounds(club.id)).map(round => round.id) == played
    tab = club.bo.open_tab("/groups/{club.id}/history")
    expect figures(tab) == [
      "Ann | 104 | 104 | 104.0 | 0.0 | 0",
      "Bo (you) | 52 | 52 | 52.0 | 0.0 | 0",
      "Cy | 104 | 104 | 104.0 | 0.0 | 0",
    ]
    expect tab.has_text(css(".summary"), "Won 52 of 52 rounds")

    tab.click("By option")
    expect figures(tab) == [
      "Azul | 156 | 52 | 52.0 | 0.0",
      "Catan | 156 | 104 | 104.0 | 0.0",
      "Risk | 156 | 0 | 0.0 | 0.0",
    ]

    tab.click("Past rounds")
    expect tab.has_text(css("main"), "of 156")
  })
}

test "a new group's history is empty, though its host has another group with draws"
    with scenarios, test_tabs {
  play(() => {
    club = new_club()
    _ = play_two_rounds(club)
    walks = club.ann.send(Server.groups.start("Sunday Walks"))
    expect club.ann.open_tab("/groups/{walks}/history")
      .has_text(css("main"), "Nothing has been drawn")
    expect club.ann.send(Server.draws.latest(walks)) is none
  })
}

test "past rounds are listed newest first, and each opens as it was drawn"
    with scenarios, test_tabs {
  play(() => {
    club = new_club()
    (winner, odds, vote) = if play_two_rounds(club) {
      ("Azul", "1 in 3", "✓ Azul")
    } else {
      ("Catan", "2 in 3", "Azul")
    }

    first = copy club.bo.send(Server.history.rounds(club.id))[0]
    tab = club.bo.open_tab("/groups/{club.id}/history")
    tab.click("Past rounds")
    cells = tab.texts(css("tbody td, tbody th"))
    voter = latest_outcome(club).drawn_voter.name
    expect cells[..6].join(" | ")
      == "{winner} | What shall we play? | {odds} | {voter} | {vote} | Mar 2, 2027"
    expect cells[6..].join(" | ")
      == "Risk | What shall we play? | 2 in 2 | {first.drawn_voter} | Didn't vote | Mar 1, 2027"

    tab.click("Risk")
    expect tab.texts(css(".drawn-slip > *")) == ["Risk", "{first.drawn_voter}'s ballot"]
    expect tab.texts(css(".voter")) == ["Ann", "Cy"]

    _ = round_of_games(club)
    tab.click("The hat")
    expect tab.is_visible("Last time, the hat chose {winner}.")
  })
}

test "the chart and the gauges draw the same figures" with scenarios, test_tabs {
  play(() => {
    club = new_club()
    bos_wins = if play_two_rounds(club) { 1 } else { 0 }
    tab = club.bo.open_tab("/groups/{club.id}/history")
    expect tab.texts(css(".summary"))
      == ["Won {bos_wins} of 1 round, where the odds said 0.3. That's within ordinary luck."]

    // The chart is three wins high, and counts down from its top.
    tab.type("Whose rounds", "Ann")
    expect tab.texts(css(".y-axis span")) == ["3", "2", "1", "0"]
    expect tab.attribute(css("polyline.expected"), "points") == "0,3.00 1,2.00 2,1.33"
    expect tab.attribute(css("polyline.wins"), "points") == "0,3.00 1,2.00 2,{1 + bos_wins}.00"
    expect tab.attribute(css("polygon"), "points") == "0,3.00 1,2.00 2,1.00 2,2.00 1,2.00 0,3.00"

    expect tab.texts(css(".card .legend span"))
      == ["Wins so far", "What the odds said", "Where luck lands at least nine times in ten"]

    // A gauge is two wins wide. Sorting by name puts Ann's first.
    tab.click("Member")
    expect tab.attribute(css("tr:first-child .wins"), "width") == "{100 - 50 * bos_wins}.0%"
    expect tab.attribute(css("tr:first-child .expected"), "x") == "83.3%"
    expect tab.attribute(css("tr:first-child .usual"), "x") == "50.0%"
    expect tab.attribute(css("tr:first-child .usual"), "width") == "50.0%"
  })
}

// Has the same people start again in new groups, until Bo's lone ballot wins the first three
// rounds.
fn club_with_a_streak() -> Club {
  var club = new_club(), streak = 0
  while streak < 3 {
    club.ann.send(drawing(club.id, split_vote(club), 3))
    if latest_outcome(club).winner == "Azul" {
      streak += 1
      continue
    }

    streak = 0
    next_day()
    club = regrouped(club)
  }

  club
}

// That happens one time in 27, which is under 5%.
test "three wins out of three at 1 in 3 is called lucky, and losing them unlucky"
    with scenarios, test_tabs {
  set_time_limit(3m)
  play(() => {
    club = club_with_a_streak()
    tab = club.bo.open_tab("/groups/{club.id}/history")
    expect figures(tab) == [
      "Ann | 3 | 0 | 2.0 | Unlucky −2.0 | 0",
      "Bo (you) | 3 | 3 | 1.0 | Lucky +2.0 | 0",
      "Cy | 3 | 0 | 2.0 | Unlucky −2.0 | 0",
    ]
    expect tab.has_text(css(".summary"), "That's unusually lucky.")
  })
}

// Draws a round in which Ann is alone for Azul, Bo for Risk and anyone else for Catan.
fn winner_among(club: Club, everyone: [TestClient], voters: [Int]) -> Text {
  round_id = round_of_games(club)
  for voter in voters {
    choice = ["Azul", "Risk", "Catan"][min(voter, 2)]
    vote(club, everyone[voter], choice)
  }

  club.ann.send(drawing(club.id, round_id, voters.size))
  latest_outcome(club).winner
}

test "1 in 4, 1 in 3 and 1 in 6 are 0.8 of a win, in either order" with scenarios, test_tabs {
  set_time_limit(3m)
  play(() => {
    var club = new_club(), tries = 0
    everyone = fill_club(club)[..6].map(person => copy person)

    // They start again in new groups until the draws go this way, as one try in 72 does.
    loop {
      tries += 1
      if tries % 20 == 19 { next_day() }
      club = regrouped(club, others: everyone[3..])
      if winner_among(club, everyone, [0, 2, 3, 4]) == "Azul"
          and winner_among(club, everyone, [0, 1, 2]) == "Catan"
          and winner_among(club, everyone, [0, 1, 2, 3, 4, 5]) == "Catan"
          and winner_among(club, everyone, [1, 2, 3, 4]) == "Risk" {
        break
      }
    }

    tab = club.ann.open_tab("/groups/{club.id}/history")
    expect figures(tab)[..2]
      == ["Ann (you) | 3 | 1 | 0.8 | +0.2 | 0", "Bo | 3 | 1 | 0.8 | +0.2 | 0"]
    expect tab.has_text(css(".summary"), "Won 1 of 3 rounds, where the odds said 0.8.")
    tab.click("By option")
    expect figures(tab)
      == ["Azul | 4 | 1 | 0.8 | +0.2", "Catan | 4 | 2 | 2.5 | −0.5", "Risk | 4 | 1 | 0.8 | +0.2"]
  })
}

test "a minority whose ballot a host throws out before each draw is still in the history"
    with scenarios, test_tabs {
  is_removed = each(true, false)
  play(() => {
    club = new_club()
    for _ in 0..12 {
      var round_id = split_vote(club)
      if is_removed {
        club.ann.send(Server.memberships.remove(club.id, own_id(club.bo, club.id)))
      } else {
        club.ann.send(calling_off(club.id, round_id, 3))
        round_id = round_of_games(club)
        vote(club, club.ann, "Catan")
        vote(club, club.cy, "Catan")
      }

      club.ann.send(drawing(club.id, round_id, 2))
      club.bo.send(Server.invitations.accept(club.id, invitation_code(club.ann, club.id)))
    }

    tab = club.cy.open_tab("/groups/{club.id}/history")
    majority = "12 | 12 | 12.0 | 0.0 | {if is_removed { 0 } else { 12 }}"
    expect figures(tab)
      == ["Ann | {majority}", "Bo | 0 | 0 | 0.0 | 0.0 | 12", "Cy (you) | {majority}"]
  })
}

test "on a phone, each person takes three lines, however long their name"
    with scenarios, test_tabs {
  set_time_limit(3m)
  play(() => {
    club = club_with_a_streak()
    _ = club.bo.send(Server.account.rename(Edit.of("Bo", "Bartholomew ".repeat(8))))
    tab = club.ann.open_tab("/groups/{club.id}/history")
    for width in [320, 390, 768] {
      tab.resize(width, 800)
      expect not tab.overflows_horizontally(css("html"))
      expect tab.bounding_boxes(css("td.odds")).all(cell => cell.width > 100.0)  // with its words
      for row in 1..=3 {
        cells = tab.bounding_boxes(css("tbody tr:nth-child({row}) td"))
        middles = cells.map(cell => (cell.y + cell.height / 2.0).to_int_clamped(0, 10_000)).sorted()
        expect cells.size == 7 and cells.all(cell => cell.height < 30.0)
        expect List.filled_by(6, i => middles[i + 1] - middles[i]).count(gap => gap > 5) == 2
      }
    }
  })
}
