import calls { Edit }
import tasks
import test_tabs { css }
import server/scenarios { becomes_true, set_disk_fault, wait }
import ./account { signed_in }
import ./ballots
import ./draws
import ./history
import ./main { play }
import ./memberships
import ./options
import ./people
import ./rounds
import ./scenes {
  calling_off, drawing, figures, fill_club, friday, latest_outcome, leaving, new_club,
  nobody_voted_on, own_id, postponing, round_of_games, set_clock, skip_to, split_vote, stopping,
  time_until, utc, vote, wall_time,
}

test "the app draws at the deadline, with no page open and the only host disabled"
    with scenarios, test_tabs {
  play(() => {
    club = new_club()
    round_id = round_of_games(club, until: friday())
    skip_to("2027-03-05 22:59")
    vote(club, club.cy, "Azul")
    signed_in("admin").send(Server.people.set_disabled(own_id(club.ann, club.id), true))
    wait(2m)

    outcome = club.bo.send(Server.draws.one(club.id, round_id))
    expect outcome.winner == "Azul" and outcome.drawn_by is none
    expect 0s <= outcome.drawn_at - utc("2027-03-05 23:00") < 1s
    expect club.bo.send(Server.rounds.current(club.id)) is none
    expect club.bo.send(Server.ballots.cast(club.id, round_id, "Risk")) fails e
      and e.message.contains("already been drawn")
    expect club.bo.send(Server.history.thrown_out(club.id)).is_empty()

    tab = club.bo.open_tab("/groups/{club.id}")
    expect tab.has_text(css(".stage"), "Drawn at the deadline on Mar 5, 2027")
    tab.click("History")
    expect figures(tab) == ["Cy | 1 | 1 | 1.0 | 0.0 | 0"]
  })
}

test "a round that's waiting for its draw refuses every change" with scenarios {
  play(() => {
    club = new_club()
    (id, round_id) = (copy club.id, round_of_games(club, until: friday()))
    for voter in [copy club.ann, copy club.bo, copy club.cy] { vote(club, voter, "Azul") }

    (sender, call) = copy [
      (club.ann, drawing(club.id, round_id, 3)),
      (club.ann, calling_off(id, round_id, 3)),
      (club.ann, stopping(id, round_id)),
      (club.ann, postponing(id, round_id, wall_time("2027-03-20 18:00"))),
      (club.ann, Server.memberships.remove(id, own_id(club.cy, id))),
      (club.ann, Server.options.withdraw(id, round_id, "Risk")),
      (club.bo, Server.options.suggest(id, round_id, "Go")),
      (club.cy, Server.ballots.cast(id, round_id, "Catan")),
      (club.cy, Server.ballots.take_back(id, round_id)),
      (club.cy, leaving(id)),
    ][each(0..10)]

    // The app hasn't yet noticed that its clock has moved.
    set_clock("2027-03-05 23:00")
    expect sender.send(call) fails e and e.message.contains("has reached its deadline")
    wait(3s)
    expect latest_outcome(club).round.options.map(it => Int(it.voters.size)) == [0, 3, 0]
    expect club.bo.send(Server.history.thrown_out(id)).is_empty()
    club.cy.send(leaving(id))
  })
}

test "a round that's waiting for its draw can't be reworded, but someone with no ballot can leave"
    with scenarios {
  play(() => {
    club = new_club()
    round_id = round_of_games(club, until: friday())
    vote(club, club.cy, "Azul")
    set_clock("2027-03-05 23:00")
    club.bo.send(leaving(club.id))
    rewording = Server.rounds.reword(club.id, round_id, Edit.of("What shall we play?", "Pub?"))
    expect club.ann.send(rewording) fails e and e.message.contains("has reached its deadline")
  })
}

test "of those who act as the deadline passes, each is in the result just if they were told so"
    with scenarios {
  set_time_limit(3m)
  lead = each(0ms, 1ms, 2ms, 5ms, 50ms)
  play(() => {
    club = new_club()
    round_id = round_of_games(club, until: friday())
    vote(club, club.cy, "Azul")
    skip_to("2027-03-05 22:59")
    wait(time_until("2027-03-05 23:00") - lead)
    replies = simulate(only: [], () => tasks.map_index(3, i => match i {
      0 => club.ann.post_call(Server.ballots.cast(club.id, round_id, "Catan"))
      1 => club.bo.post_call(Server.ballots.cast(club.id, round_id, "Risk"))
      else => club.cy.post_call(Server.ballots.cast(club.id, round_id, "Risk"))
    }))

    wait(3s)
    expect replies.all(reply => reply.status() is 200 | 400)
    counted = replies.map(reply => if reply.status() == 200 { 1 } else { 0 })
    expect latest_outcome(club).round.options.map(option => Int(option.voters.size))
      == [counted[0], 1 - counted[2], counted[1] + counted[2]]
  })
}

test "a deadline that passes while the disk is full is drawn once there's room" with scenarios {
  play(() => {
    club = new_club()
    _ = round_of_games(club, until: friday())
    vote(club, club.cy, "Azul")
    set_disk_fault(:full)
    skip_to("2027-03-05 23:00")
    expect club.bo.send(Server.draws.latest(club.id)) is none
    set_disk_fault(:ok)
    expect becomes_true(2m, () => club.bo.send(Server.draws.latest(club.id))?.winner == "Azul")
  })
}

test "over 210 deadlines, each of seven ballots is drawn about a seventh of the time"
    with scenarios {
  set_time_limit(3m)
  play(() => {
    club = new_club()
    everyone = fill_club(club)
    var times_drawn = Map<Text, Int>()
    for played in 0..210 {
      shown = "2027-03-{(2 + played / 10).zero_pad(2)} 1{played % 10}:00"
      round_id = round_of_games(club, until: wall_time(shown))
      for voter in everyone { vote(club, voter, "Catan") }
      skip_to(shown)
      drawn_voter = club.ann.send(Server.draws.one(club.id, round_id)).drawn_voter
      times_drawn.get_or_insert(drawn_voter.name, 0) += 1
    }

    // The standard deviation is about 5, and this allows five of those.
    expect times_drawn.size == 7 and times_drawn.all((_, times) => 5 <= times <= 55)
  })
}

// ## An empty hat

test "an empty hat leaves no result or history, and the screen says that nobody voted"
    with scenarios, test_tabs {
  play(() => {
    club = new_club()
    round_id = round_of_games(club, until: friday())
    watcher = club.cy.open_tab("/groups/{club.id}")
    skip_to("2027-03-05 23:00")
    tab = club.bo.open_tab("/groups/{club.id}")
    expect tab.texts(css(".alert")) == [nobody_voted_on("Mar 5")]
    expect watcher.texts(css(".alert")) == [nobody_voted_on("Mar 5")]
    expect club.bo.send(Server.ballots.cast(club.id, round_id, "Azul")) fails e
      and e.message == "That round has ended, and nothing was drawn."
    tab.click("History")
    expect tab.is_visible("Nothing has been drawn or thrown out yet.")

    next_id = round_of_games(club)
    expect becomes_true(2s, () => watcher.count(css(".alert")) == 0)
    club.ann.send(calling_off(club.id, next_id, 0))
    wait(2s)
    expect watcher.texts(css(".alert")) == ["A host called off the round, so nothing was drawn."]
    club.ann.send(drawing(club.id, split_vote(club), 3))
    wait(5s)
    expect watcher.is_visible("Winner") and watcher.count(css(".alert")) == 0
  })
}
