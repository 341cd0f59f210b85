import calls { Edit }
import tasks
import test_tabs { css }
import server/scenarios { becomes_true, kill, start, wait }
import ./ballots
import ./main { play }
import ./options
import ./rounds
import ./scenes {
  calling_off, club_with_two_hosts, crowded_vote, current_round, drawing, fill_club, latest_outcome,
  new_club, next_day, round_of_games, split_vote, vote,
}

test "over 300 rounds, each of three ballots is drawn about a third of the time" with scenarios {
  set_time_limit(3m)
  play(() => {
    club = new_club()
    var times_drawn = Map<Text, Int>()
    for played in 0..300 {
      if played % 100 == 0 { next_day() }
      club.ann.send(drawing(club.id, split_vote(club), 3))
      Outcome { winner, drawn_voter, .. } = latest_outcome(club)
      expect winner == if drawn_voter.name == "Bo" { "Azul" } else { "Catan" }
      times_drawn.get_or_insert(drawn_voter.name, 0) += 1
    }

    // The standard deviation is about 8, and this allows five of those.
    expect times_drawn.size == 3 and times_drawn.all((_, times) => 60 <= times <= 140)
  })
}

test "over 210 rounds, each of seven ballots is drawn about a seventh of the time" with scenarios {
  set_time_limit(3m)
  play(() => {
    club = new_club()
    everyone = fill_club(club)
    var times_drawn = Map<Text, Int>()
    for played in 0..210 {
      if played % 100 == 0 { next_day() }
      club.ann.send(drawing(club.id, crowded_vote(club, everyone), 7))
      Outcome { winner, drawn_voter, .. } = latest_outcome(club)
      expect winner == if drawn_voter.name is "Bo" | "Gus" { "Azul" } else { "Catan" }
      times_drawn.get_or_insert(drawn_voter.name, 0) += 1
    }

    // The standard deviation is about 5, and this allows five of those.
    expect times_drawn.size == 7 and times_drawn.all((_, times) => 5 <= times <= 55)
  })
}

test "of two hosts who press together, one draws and the other is told so" with scenarios {
  play(() => {
    club = club_with_two_hosts()
    (round_id, hosts) = (split_vote(club), [copy club.ann, copy club.bo])
    replies = simulate(
      only: [],
      () => tasks.map_index(2, i => hosts[i].post_call(drawing(club.id, round_id, 3))),
    )
    expect replies.count(reply => reply.status() == 200) == 1
    expect replies.count(reply => reply.contains("already been drawn")) == 1
  })
}

test "a ballot that's moved during the draw is in the result just if its voter was told so"
    with scenarios {
  play(() => {
    club = new_club()
    round_id = split_vote(club)
    replies = simulate(only: [], () => tasks.map_index(2, i => match i {
      0 => club.ann.post_call(drawing(club.id, round_id, 3))
      else => club.bo.post_call(Server.ballots.cast(club.id, round_id, "Risk"))
    }))

    expect replies[0].status() == 200
    was_moved = replies[1].status() == 200
    expect was_moved or replies[1].contains("already been drawn")
    counts = latest_outcome(club).round.options.map(option => Int(option.voters.size))
    expect counts == if was_moved { [2, 0, 1] } else { [2, 1, 0] }
    expect club.bo.send(Server.rounds.current(club.id)) is none
  })
}

test "only a host draws, and not from an empty hat" with scenarios {
  play(() => {
    club = new_club()
    round_id = round_of_games(club)
    expect club.ann.send(drawing(club.id, round_id, each(0, 1))) fails e
      and e.message == "The hat is empty. Someone has to vote first."
    vote(club, club.bo, "Azul")
    expect club.bo.send(drawing(club.id, round_id, 1)) fails e
      and e.message == "Only a host can draw."
  })
}

test "a host can't favor the first ballots by miscounting the hat" with scenarios {
  play(() => {
    club = new_club()
    round_id = split_vote(club)
    for miscount in [-1, 0, 1, 2, 4, 1_000_000] {
      expect club.ann.send(drawing(club.id, round_id, miscount)) fails e
        and e.message.contains("nothing was drawn")
    }

    expect club.ann.send(Server.draws.latest(club.id)) is none
  })
}

test "a result stands, whatever is tried on its round, even after a restart" with scenarios {
  play(() => {
    club = new_club()
    (id, round_id) = (copy club.id, split_vote(club))
    club.ann.send(drawing(club.id, round_id, 3))
    (outcome, next_id) = (latest_outcome(club), split_vote(club))
    kill()
    start([])

    for call in [
      drawing(club.id, round_id, 3),
      calling_off(id, round_id, 3),
      Server.ballots.cast(id, round_id, "Risk"),
      Server.ballots.take_back(id, round_id),
      Server.options.suggest(id, round_id, "Go"),
      Server.options.withdraw(id, round_id, "Risk"),
    ] {
      expect club.ann.send(call) fails e and e.message.contains("already been drawn")
    }

    rewording = Server.rounds.reword(id, round_id, Edit.of(outcome.round.question, "Pub?"))
    expect club.ann.send(rewording) fails e and e.message.contains("already been drawn")
    expect latest_outcome(club) == outcome and current_round(club).id == next_id
  })
}

test "a draw that's sent again after a crash or a failed disk is made once" with scenarios {
  play(() => {
    club = new_club()
    (round_id, same_call) = (split_vote(club), club.ann.with_header("idempotency-key", "draw"))
    _ = simulate(() => same_call.post_call(drawing(club.id, round_id, 3)))
    first_seen = club.ann.send(Server.draws.latest(club.id))
    same_call.send(drawing(club.id, round_id, 3))
    expect first_seen is none or first_seen == latest_outcome(club)
    expect club.bo.send(Server.rounds.current(club.id)) is none
  })
}

// ## Through the page

test "a host draws, and a member who is watching sees the hat shaken and then the result"
    with scenarios, test_tabs {
  play(() => {
    club = new_club()
    _ = split_vote(club)
    (ann, bo) = (club.ann.open_tab("/groups/{club.id}"), club.bo.open_tab("/groups/{club.id}"))
    expect bo.count(css(".slip.color-0")) == 2 and bo.count(css(".slip.color-1")) == 1
    expect bo.is_visible("Ann will draw one at random.") and not bo.is_visible("Draw a ballot")
    ann.click("Draw a ballot")
    ann.click("Draw")
    expect becomes_true(1s, () => bo.is_visible("Ann is drawing…"))
    expect not bo.is_visible("Winner")

    wait(3s)
    Outcome { winner, drawn_voter, .. } = latest_outcome(club)
    expect bo.texts(css(".drawn-slip > *")) == [winner, "{drawn_voter.name}'s ballot"]
    expect bo.texts(css(".marked h3")) == [winner] and bo.count(css(".slip")) == 2
    expect bo.has_text(css(".stage"), "It had {if winner == "Azul" { 1 } else { 2 }} of 3 ballots.")
    expect bo.has_text(css(".stage"), "Drawn by Ann on Mar 1, 2027")
    expect bo.is_visible("You got your choice!") == (winner == "Azul")
    expect ann.is_visible("You got your choice!") == (winner == "Catan")

    bo.reload()
    expect bo.texts(css(".drawn-slip h2")) == [winner]
  })
}

test "a host who isn't ready to draw leaves the round as it was" with scenarios, test_tabs {
  play(() => {
    club = club_with_two_hosts()
    round_id = round_of_games(club)
    cy = club.cy.open_tab("/groups/{club.id}")
    expect cy.is_visible("Ann or Bo will draw one at random.")
    cy.click("Vote for Azul")
    ann = club.ann.open_tab("/groups/{club.id}")
    ann.click("Draw a ballot")
    expect ann.is_visible("Draw from 1 ballot?")
    expect ann.has_text(css("dialog"), "Still to vote: you and Bo.")
    ann.click("Not yet")
    expect ann.count(css("dialog")) == 0
    expect current_round(club).id == round_id and current_round(club).ballot_count == 1
  })
}

test "a ballot that arrives while the host is confirming is pointed out, and then counted"
    with scenarios, test_tabs {
  play(() => {
    club = new_club()
    _ = round_of_games(club)
    tab = club.ann.open_tab("/groups/{club.id}")
    expect tab.is_disabled("Draw a ballot")
    tab.click("Vote for Catan")
    tab.click("Draw a ballot")
    expect tab.has_text(css("dialog"), "Still to vote: Bo and Cy.")

    vote(club, club.bo, "Azul")
    wait(2s)
    tab.click("Draw")
    expect tab.is_visible("Draw from 2 ballots?") and tab.has_text(css("dialog"), "changed")
    tab.click("Draw")
    expect latest_outcome(club).round.ballot_count == 2
  })
}

test "a host sees the one result, whatever the network does" with scenarios, test_tabs {
  play(() => {
    club = new_club()
    _ = split_vote(club)
    tab = club.ann.open_tab("/groups/{club.id}")
    tab.click("Draw a ballot")
    tab.set_network(each(:lost_request(1), :lost_reply(1), :repeat(5s)))
    tab.click("Draw")
    wait(45s)
    expect tab.texts(css(".drawn-slip h2")) == [latest_outcome(club).winner]
    expect not tab.has_text(css("body"), "already been drawn")
  })
}

test "a member whose vote arrives after the draw is told that it didn't count"
    with scenarios, test_tabs {
  play(() => {
    club = new_club()
    round_id = split_vote(club)
    tab = club.bo.open_tab("/groups/{club.id}")
    tab.set_network(:late_request(2s))
    tab.click("Vote for Risk")
    club.ann.send(drawing(club.id, round_id, 3))
    expect becomes_true(6s, () => tab.has_text(css("body"), "already been drawn"))
    expect becomes_true(6s, () => tab.is_visible("Winner"))
    expect tab.texts(css(".chance strong")) == ["67%", "33%", "0%"]
  })
}

test "two hosts who press together see the same result" with scenarios, test_tabs {
  play(() => {
    club = club_with_two_hosts()
    _ = split_vote(club)
    (ann, bo) = (club.ann.open_tab("/groups/{club.id}"), club.bo.open_tab("/groups/{club.id}"))
    ann.click("Draw a ballot")
    bo.click("Draw a ballot")
    bo.set_network(:late_request(2s))
    bo.click("Draw")
    ann.click("Draw")
    outcome = latest_outcome(club)
    expect becomes_true(6s, () => bo.has_text(css("body"), "already been drawn"))

    wait(10s)
    expect latest_outcome(club) == outcome
    expect ann.is_visible("{outcome.drawn_voter.name}'s ballot")
    expect bo.is_visible("{outcome.drawn_voter.name}'s ballot")
  })
}

test "a result counts the ballots that were cast, and names both the voter and the host"
    with scenarios, test_tabs {
  play(() => {
    club = new_club()
    round_id = round_of_games(club)
    vote(club, club.bo, "Azul")
    club.ann.send(drawing(club.id, round_id, 1))
    tab = club.cy.open_tab("/groups/{club.id}")
    expect tab.texts(css(".chance")) == ["0% no ballots", "100% 1 in 1", "0% no ballots"]
    expect tab.is_visible("Bo's ballot") and tab.is_visible("It had 1 of 1 ballot.")
    expect tab.has_text(css(".stage"), "Drawn by Ann")
  })
}
