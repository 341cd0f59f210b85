import test_tabs { css }
import server/scenarios { becomes_true, kill, start, wait }
import ./main { play }
import ./options
import ./scenes {
  Club, calling_off, club_with_two_hosts, current_round, drawing, new_club, new_round, next_day,
  round_of_games, split_vote, vote,
}

test "a host opens, rewords and calls off a round, while a member watches"
    with scenarios, test_tabs {
  play(() => {
    Club { id, ann, bo, .. } = new_club()
    (host, member) = (ann.open_tab("/groups/{id}"), bo.open_tab("/groups/{id}"))
    expect not member.is_visible("Open the round")
    host.type("Question", "Which film?")
    host.click("Open the round")
    expect becomes_true(2s, () => member.texts(css("h1")) == ["Which film?"])
    expect not member.is_visible("Manage this round")

    host.click("Manage this round")
    host.click("Reword the question")
    host.type("Question", "Which game?")
    host.click("Save")
    expect becomes_true(2s, () => member.texts(css("h1")) == ["Which game?"])

    host.click("Manage this round")
    host.click("Call off the round")
    host.click("Call it off")
    expect becomes_true(2s, () => member.texts(css("h1")) == ["The hat is empty"])
  })
}

test "a member can't open, reword or call off a round" with scenarios {
  play(() => {
    club = new_club()
    expect club.bo.send(Server.rounds.open(club.id, "Pub?")) fails e
      and e.message == "Only a host can open a round."
    round_id = new_round(club)
    rewording = Server.rounds.reword(club.id, round_id, Edit.of("What shall we play?", "Pub?"))
    expect club.bo.send(rewording) fails e and e.message == "Only a host can change the question."
    expect club.bo.send(calling_off(club.id, round_id, 0)) fails e
      and e.message == "Only a host can call off a round."
  })
}

test "a screen that's out of date can't replace or call off a later round" with scenarios {
  play(() => {
    club = new_club()
    first = new_round(club)
    club.ann.send(calling_off(club.id, first, 0))
    second = new_round(club)
    expect club.ann.send(Server.rounds.open(club.id, "Pub?")) fails e
      and e.message.starts_with("A round is already open.")
    expect club.ann.send(calling_off(club.id, first, 0)) fails e
      and e.message == "That round has been called off."
    expect current_round(club).id == second
  })
}

test "the next round can start with the last one's question and options, but never its ballots"
    with scenarios, test_tabs {
  (carry_over, expected) = each(
    ("all_but_the_winner", "Catan Risk"),
    ("every_option", "Catan Azul Risk"),
    ("no_options", ""),
  )
  play(() => {
    club = new_club()
    round_id = round_of_games(club)
    vote(club, club.bo, "Azul")
    club.ann.send(drawing(club.id, round_id, 1))

    tab = club.ann.open_tab("/groups/{club.id}")
    tab.click("Next round")
    tab.type("Start with", carry_over)
    tab.click("Open the round")
    expect tab.texts(css("h1")) == ["What shall we play?"]
      and tab.is_visible("0 ballots in the hat")
    expect tab.texts(css(".option h3")).join(" ") == expected
  })
}

test "a host is stopped after 100 rounds in a day, and the group carries on without them"
    with scenarios {
  set_time_limit(2m)
  play(() => {
    club = club_with_two_hosts()
    next_day()
    for _ in 0..100 { club.ann.send(drawing(club.id, split_vote(club), 3)) }
    kill()
    start([])
    expect club.ann.send(Server.rounds.open(club.id, "One more?")) fails e
      and e.message.starts_with("You've started 100 groups and rounds today")

    // Another host opens one, in which she can still suggest, vote and draw.
    club.bo.send(Server.rounds.open(club.id, "One more?"))
    round_id = current_round(club).id
    club.ann.send(Server.options.suggest(club.id, round_id, "Go"))
    vote(club, club.ann, "Go")
    club.ann.send(drawing(club.id, round_id, 1))

    next_day()
    _ = new_round(club)
  })
}

test "an earlier result isn't passed off as that of a round that was called off"
    with scenarios, test_tabs {
  play(() => {
    club = new_club()
    club.ann.send(drawing(club.id, split_vote(club), 3))
    next_day()
    round_id = split_vote(club)
    tab = club.bo.open_tab("/groups/{club.id}")
    club.ann.send(calling_off(club.id, round_id, 3))
    expect becomes_true(2s, () => tab.is_visible("Winner"))
    expect tab.texts(css(".alert")) == ["A host called off the round, so nothing was drawn."]
    expect tab.texts(css(".eyebrow")) == ["The result from Mar 1, 2027"]
  })
}

// What a member's screen does while a round is played.
type Attention = watches | reloads_after | looks_away

test "however rounds end, a screen dates the result and says if the round it showed was called off"
    with scenarios, test_tabs {
  set_time_limit(3m)
  days = List.filled_by(2, _ => (each(true, false), each(Attention.all)))
  play(() => {
    // This skips to 23:59, so that the rounds are on different days but only a minute apart.
    kill()
    wait(14h + 59m)
    start([])

    club = new_club()
    tab = club.bo.open_tab("/groups/{club.id}")
    var headings = List<Text>(), was_called_off = false
    for day, (is_drawn, attention) in days {
      if attention is :looks_away { tab.hide() }
      round_id = split_vote(club)
      wait(2s)
      if is_drawn {
        club.ann.send(drawing(club.id, round_id, 3))
        headings = ["The result from Mar {day + 1}, 2027"]
      } else {
        club.ann.send(calling_off(club.id, round_id, 3))
      }

      if attention is :looks_away { tab.show() }
      if attention is :reloads_after { tab.reload() }
      wait(5s)
      was_called_off =
        not is_drawn and (attention is :watches or (attention is :looks_away and was_called_off))
      expect tab.texts(css(".eyebrow")) == headings
      expect tab.has_text(css("main"), "called off") == was_called_off
      wait(1m)
    }
  })
}
