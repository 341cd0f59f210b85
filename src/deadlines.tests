import calls { Edit }
import tasks
import test_tabs { BrowserTab, css, open_blank_tab, role }
import server/scenarios { becomes_true, kill, set_disk_fault, start, wait }
import ./account { joined, sign_in_by_form, signed_in }
import ./ballots
import ./draws
import ./history
import ./main { play }
import ./memberships
import ./options
import ./people
import ./rounds
import ./scenes {
  calling_off, current_round, drawing, figures, fill_club, friday, latest_outcome, leaving,
  moving_to_first_sunday, new_club, new_member, nobody_voted_on, open_postponing_form, own_id,
  postponing, round_of_games, set_clock, skip_to, split_vote, stopping, tab_in, time_until, utc,
  vote, wall_time,
}

test "a deadline that's past, too far off, in an unknown zone or missing from a repeat opens no round"
    with scenarios {
  play(() => {
    club = new_club()
    for (deadline, refusal) in [
      (wall_time("2027-03-01 08:59"), "The deadline has to be in the future."),
      (wall_time("2027-04-01 10:00"), "The deadline has to be within 31 days."),
      (wall_time("2027-03-05 18:00", "Mars/Olympus"), "That time zone isn't known."),
    ] {
      expect club.ann.send(Server.rounds.open(club.id, "Pub?", :no_options, deadline)) fails e
        and e.message == refusal
    }

    expect club.ann.send(Server.rounds.open(club.id, "Pub?", :no_options, none, true)) fails e
      and e.message == "A round needs a deadline to repeat."
    expect club.ann.send(Server.rounds.current(club.id)) is none
  })
}

test "only a host postpones a deadline, and only to a later time within 31 days" with scenarios {
  play(() => {
    club = new_club()
    round_id = round_of_games(club, until: friday())
    april = postponing(club.id, round_id, wall_time("2027-04-01 08:00"))
    expect club.bo.send(april) fails e and e.message == "Only a host can postpone a deadline."
    for (shown, refusal) in [
      ("2027-03-04 23:00", "A deadline can only be moved to a later time."),
      ("2027-03-05 23:00", "A deadline can only be moved to a later time."),
      ("2027-04-01 10:00", "The deadline has to be within 31 days."),
    ] {
      expect club.ann.send(postponing(club.id, round_id, wall_time(shown))) fails e
        and e.message == refusal
    }

    expect current_round(club).deadline == utc("2027-03-05 23:00")
    club.ann.send(april)
    vote(club, club.cy, "Azul")
    skip_to("2027-03-06 12:00")
    expect current_round(club).id == round_id
    expect current_round(club).deadline == utc("2027-04-01 08:00")
  })
}

test "a round that has no deadline can't be given one" with scenarios {
  play(() => {
    club = new_club()
    expect club.ann.send(postponing(club.id, round_of_games(club), friday())) fails e
      and e.message == "This round has no deadline."
  })
}

// ## Drawing early

test "a host draws early only once everyone has voted, and the deadline then draws nothing"
    with scenarios {
  play(() => {
    club = new_club()
    round_id = round_of_games(club, until: friday())
    vote(club, club.ann, "Catan")
    vote(club, club.bo, "Catan")
    expect club.ann.send(drawing(club.id, round_id, 2)) fails e
      and e.message.starts_with("Not everyone has voted")

    vote(club, club.cy, "Azul")
    club.ann.send(drawing(club.id, round_id, 3))
    outcome = latest_outcome(club)
    expect outcome.drawn_by == "Ann"
    skip_to("2027-03-06 12:00")
    expect latest_outcome(club) == outcome
    expect club.bo.send(Server.history.rounds(club.id)).size == 1
  })
}

test "a disabled member or a newcomer who hasn't voted holds up an early draw" with scenarios {
  is_disabled = each(true, false)
  play(() => {
    club = new_club()
    round_id = round_of_games(club, until: friday())
    for voter in [copy club.ann, copy club.bo, copy club.cy] { vote(club, voter, "Catan") }

    di_id = own_id(new_member(club.ann, club.id, "Di"), club.id)
    if is_disabled {
      signed_in("admin").send(Server.people.set_disabled(di_id, true))
    }

    expect club.ann.send(drawing(club.id, round_id, 3)) fails e
      and e.message.starts_with("Not everyone has voted")
  })
}

// ## At the deadline

test "the app draws at the deadline, with no page open and the only host disabled"
    with scenarios, test_tabs {
  play(() => {
    club = new_club()
    round_id = round_of_games(club, until: friday())
    skip_to("2027-03-05 22:59")
    vote(club, club.cy, "Azul")
    signed_in("admin").send(Server.people.set_disabled(own_id(club.ann, club.id), true))
    wait(2m)

    outcome = club.bo.send(Server.draws.one(club.id, round_id))
    expect outcome.winner == "Azul" and outcome.drawn_by is none
    expect 0s <= outcome.drawn_at - utc("2027-03-05 23:00") < 1s
    expect club.bo.send(Server.rounds.current(club.id)) is none
    expect club.bo.send(Server.ballots.cast(club.id, round_id, "Risk")) fails e
      and e.message.contains("already been drawn")
    expect club.bo.send(Server.history.thrown_out(club.id)).is_empty()

    tab = club.bo.open_tab("/groups/{club.id}")
    expect tab.has_text(css(".stage"), "Drawn at the deadline on Mar 5, 2027")
    tab.click("History")
    expect figures(tab) == ["Cy | 1 | 1 | 1.0 | 0.0 | 0"]
  })
}

test "a round that's waiting for its draw refuses every change" with scenarios {
  play(() => {
    club = new_club()
    (id, round_id) = (copy club.id, round_of_games(club, until: friday()))
    for voter in [copy club.ann, copy club.bo, copy club.cy] { vote(club, voter, "Azul") }

    (sender, call) = copy [
      (club.ann, drawing(club.id, round_id, 3)),
      (club.ann, calling_off(id, round_id, 3)),
      (club.ann, stopping(id, round_id)),
      (club.ann, postponing(id, round_id, wall_time("2027-03-20 18:00"))),
      (club.ann, Server.memberships.remove(id, own_id(club.cy, id))),
      (club.ann, Server.options.withdraw(id, round_id, "Risk")),
      (club.bo, Server.options.suggest(id, round_id, "Go")),
      (club.cy, Server.ballots.cast(id, round_id, "Catan")),
      (club.cy, Server.ballots.take_back(id, round_id)),
      (club.cy, leaving(id)),
    ][each(0..10)]

    // The app hasn't yet noticed that its clock has moved.
    set_clock("2027-03-05 23:00")
    expect sender.send(call) fails e and e.message.contains("has reached its deadline")
    wait(3s)
    expect latest_outcome(club).round.options.map(it => Int(it.voters.size)) == [0, 3, 0]
    expect club.bo.send(Server.history.thrown_out(id)).is_empty()
    club.cy.send(leaving(id))
  })
}

test "a round that's waiting for its draw can't be reworded, but someone with no ballot can leave"
    with scenarios {
  play(() => {
    club = new_club()
    round_id = round_of_games(club, until: friday())
    vote(club, club.cy, "Azul")
    set_clock("2027-03-05 23:00")
    club.bo.send(leaving(club.id))
    rewording = Server.rounds.reword(club.id, round_id, Edit.of("What shall we play?", "Pub?"))
    expect club.ann.send(rewording) fails e and e.message.contains("has reached its deadline")
  })
}

test "of those who act as the deadline passes, each is in the result just if they were told so"
    with scenarios {
  set_time_limit(3m)
  lead = each(0ms, 1ms, 2ms, 5ms, 50ms)
  play(() => {
    club = new_club()
    round_id = round_of_games(club, until: friday())
    vote(club, club.cy, "Azul")
    skip_to("2027-03-05 22:59")
    wait(time_until("2027-03-05 23:00") - lead)
    replies = simulate(only: [], () => tasks.map_index(3, i => match i {
      0 => club.ann.post_call(Server.ballots.cast(club.id, round_id, "Catan"))
      1 => club.bo.post_call(Server.ballots.cast(club.id, round_id, "Risk"))
      else => club.cy.post_call(Server.ballots.cast(club.id, round_id, "Risk"))
    }))

    wait(3s)
    expect replies.all(reply => reply.status() is 200 | 400)
    counted = replies.map(reply => if reply.status() == 200 { 1 } else { 0 })
    expect latest_outcome(club).round.options.map(option => Int(option.voters.size))
      == [counted[0], 1 - counted[2], counted[1] + counted[2]]
  })
}

test "a deadline that passes while the disk is full is drawn once there's room" with scenarios {
  play(() => {
    club = new_club()
    _ = round_of_games(club, until: friday())
    vote(club, club.cy, "Azul")
    set_disk_fault(:full)
    skip_to("2027-03-05 23:00")
    expect club.bo.send(Server.draws.latest(club.id)) is none
    set_disk_fault(:ok)
    expect becomes_true(2m, () => club.bo.send(Server.draws.latest(club.id))?.winner == "Azul")
  })
}

test "over 210 deadlines, each of seven ballots is drawn about a seventh of the time"
    with scenarios {
  set_time_limit(3m)
  play(() => {
    club = new_club()
    everyone = fill_club(club)
    var times_drawn = Map<Text, Int>()
    for played in 0..210 {
      shown = "2027-03-{(2 + played / 10).zero_pad(2)} 1{played % 10}:00"
      round_id = round_of_games(club, until: wall_time(shown))
      for voter in everyone { vote(club, voter, "Catan") }
      skip_to(shown)
      drawn_voter = club.ann.send(Server.draws.one(club.id, round_id)).drawn_voter
      times_drawn.get_or_insert(drawn_voter.name, 0) += 1
    }

    // The standard deviation is about 5, and this allows five of those.
    expect times_drawn.size == 7 and times_drawn.all((_, times) => 5 <= times <= 55)
  })
}

// ## An empty hat

test "an empty hat leaves no result or history, and the screen says that nobody voted"
    with scenarios, test_tabs {
  play(() => {
    club = new_club()
    round_id = round_of_games(club, until: friday())
    watcher = club.cy.open_tab("/groups/{club.id}")
    skip_to("2027-03-05 23:00")
    tab = club.bo.open_tab("/groups/{club.id}")
    expect tab.texts(css(".alert")) == [nobody_voted_on("Mar 5")]
    expect watcher.texts(css(".alert")) == [nobody_voted_on("Mar 5")]
    expect club.bo.send(Server.ballots.cast(club.id, round_id, "Azul")) fails e
      and e.message == "That round has ended, and nothing was drawn."
    tab.click("History")
    expect tab.is_visible("Nothing has been drawn or thrown out yet.")

    next_id = round_of_games(club)
    expect becomes_true(2s, () => watcher.count(css(".alert")) == 0)
    club.ann.send(calling_off(club.id, next_id, 0))
    wait(2s)
    expect watcher.texts(css(".alert")) == ["A host called off the round, so nothing was drawn."]
    club.ann.send(drawing(club.id, split_vote(club), 3))
    wait(5s)
    expect watcher.is_visible("Winner") and watcher.count(css(".alert")) == 0
  })
}

test "an outsider who asks about a deadline is answered as for a group that doesn't exist"
    with scenarios {
  play(() => {
    club = new_club()
    _ = round_of_games(club, until: friday())
    skip_to("2027-03-05 23:00")
    later = wall_time("2027-03-20 18:00")
    round_id = round_of_games(club, until: wall_time("2027-03-12 18:00"), repeats: true)
    for outsider in [joined("Mal"), signed_in("admin")] {
      answers = [copy club.id, "no-such-group"].map(
        id => [
          outsider.post_call(Server.rounds.current(id)),
          outsider.post_call(Server.deadlines.latest_empty(id)),
          outsider.post_call(postponing(id, round_id, later)),
          outsider.post_call(Server.deadlines.preview_schedule(id, round_id, friday().schedule())),
          outsider.post_call(moving_to_first_sunday(id, round_id)),
          outsider.post_call(stopping(id, round_id, deadline: "2027-03-12 18:00")),
        ].map(reply => (reply.status(), reply.body))
      )

      expect answers[0] == answers[1] and answers[0].all(((status, _)) => status == 404)
    }
  })
}

// ## Through the page

fn fill_in_friday(tab: BrowserTab) {
  tab.type("Question", "Which game?")
  tab.click("Draw at a deadline")
  tab.type("Date", "2027-03-05")
  tab.type("Time", "18:00")
}

test "a deadline is given in the host's own zone by default" with scenarios, test_tabs {
  play(() => {
    club = new_club()
    ann = tab_in("America/New_York", "Ann", club)
    expect not ann.is_visible("Repeat every week")
    fill_in_friday(ann)
    expect ann.value("Time zone") == "America/New_York"
    ann.click("Open the round")
    expect current_round(club).deadline == utc("2027-03-05 23:00")
    expect ann.texts(css(".timing"))
      == ["Voting ends in 4 days, on Friday, March 5, 2027 at 6:00 PM (America/New York)"]
  })
}

test "a member sees the deadline in their own time, and how long is left"
    with scenarios, test_tabs {
  play(() => {
    club = new_club()
    _ = round_of_games(club, until: friday())
    bo = tab_in("Europe/Berlin", "Bo", club)
    expect bo.texts(css(".timing"))
      == ["Voting ends in 4 days, on Saturday, March 6, 2027 at 12:00 AM (Europe/Berlin)"]
    skip_to("2027-03-05 22:48")
    expect becomes_true(2m, () => bo.has_text(css(".deadline"), "in 10 minutes"))
  })
}

test "a member reads the schedule in its own zone, in their kind of English or else the US's"
    with scenarios, test_tabs {
  (language, shown) =
    each(("en-US", "6:00 PM"), ("en-GB", "18:00"), ("de-DE", "6:00 PM"), ("ja-JP", "6:00 PM"))
  play(() => {
    club = new_club()
    _ = round_of_games(club, until: friday(), repeats: true)
    bo = tab_in("Europe/Berlin", "Bo", club, language: language)
    expect bo.has_text(css(".deadline"), "Saturday")
    expect bo.texts(css(".repeat")) == ["Repeats every Friday at {shown} (America/New_York)"]
  })
}

test "a host picks another zone and a repeat, and members see that it repeats"
    with scenarios, test_tabs {
  winners_rest = each(true, false)
  play(() => {
    club = new_club()
    ann = club.ann.open_tab("/groups/{club.id}")
    fill_in_friday(ann)
    ann.type("Time zone", "new york")
    ann.click(role(:option, name: "America/New_York"))
    ann.click("Repeat every week")
    if winners_rest { ann.click("Winners rest for one round") }
    ann.click("Open the round")
    expect current_round(club).deadline == utc("2027-03-05 23:00")
    rest = if winners_rest { ", and winners rest for one round" } else { "" }
    expect club.bo.open_tab("/groups/{club.id}").texts(css(".repeat"))
      == ["Repeats every Friday at 6:00 PM (America/New_York){rest}"]
  })
}

test "a host who is refused a deadline can still open the round without one"
    with scenarios, test_tabs {
  play(() => {
    club = new_club()
    ann = club.ann.open_tab("/groups/{club.id}")
    fill_in_friday(ann)
    ann.click("Repeat every week")
    ann.type("Date", "2027-02-28")
    ann.click("Open the round")
    expect ann.is_visible("The deadline has to be in the future.")
    ann.click("Draw at a deadline")
    ann.click("Draw at a deadline")
    expect ann.is_checked("Repeat every week") == ann.is_visible("Winners rest for one round")
    ann.click("Draw at a deadline")
    ann.click("Open the round")
    expect current_round(club).deadline is none and ann.count(css(".timing")) == 0
  })
}

test "a host postpones a deadline, starting from it as their own clock shows it"
    with scenarios, test_tabs {
  play(() => {
    club = new_club()
    _ = round_of_games(club, until: friday())
    ann = tab_in("Europe/Berlin", "Ann", club)
    open_postponing_form(ann)
    expect (ann.value("Date"), ann.value("Time")) == ("2027-03-06", "00:00")
    ann.click("Postpone")
    expect ann.is_visible("A deadline can only be moved to a later time.")
    ann.type("Time", "12:30")
    ann.click("Postpone")
    expect ann.count(css("dialog")) == 0
    expect ann.has_text(css(".deadline"), "March 6, 2027 at 12:30 PM")
    expect current_round(club).deadline == utc("2027-03-06 11:30")
  })
}

test "a host is told why they can't draw early, until they can" with scenarios, test_tabs {
  play(() => {
    club = new_club()
    _ = round_of_games(club, until: friday(), repeats: true)
    vote(club, club.ann, "Catan")
    vote(club, club.bo, "Catan")
    (ann, cy) = (club.ann.open_tab("/groups/{club.id}"), club.cy.open_tab("/groups/{club.id}"))
    expect cy.is_visible("One will be drawn at random at the deadline.")
    expect ann.is_disabled("Draw a ballot")
    expect ann.is_visible("A round that repeats is only drawn at its deadline.")

    ann.click("Manage this round")
    ann.click("Stop the repeat")
    expect ann.has_text(css("dialog"), "stays open until Friday, March 5, 2027 at 11:00 PM (UTC)")
    ann.click("Stop it")
    expect ann.is_disabled("Draw a ballot")
      and ann.has_text(css(".stage"), "Not everyone has voted")
    expect becomes_true(2s, () => cy.count(css(".repeat")) == 0) and cy.count(css(".deadline")) == 1

    cy.click("Vote for Azul")
    wait(2s)
    ann.click("Draw a ballot")
    ann.click("Draw")
    expect becomes_true(4s, () => cy.has_text(css(".stage"), "Drawn by Ann"))
  })
}

test "calling off warns that it ends the repeat, just if there's one" with scenarios, test_tabs {
  repeats = each(true, false)
  play(() => {
    club = new_club()
    _ = round_of_games(club, until: friday(), repeats: repeats)
    ann = club.ann.open_tab("/groups/{club.id}")
    ann.click("Manage this round")
    expect ann.is_visible("Stop the repeat") == repeats
    ann.click("Call off the round")
    expect ann.has_text(css("dialog"), "This also ends the weekly repeat.") == repeats
  })
}
