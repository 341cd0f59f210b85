import test_tabs { BrowserTab, css, role }
import server/scenarios { becomes_true, wait }
import ./account { joined, signed_in }
import ./history
import ./main { play }
import ./people
import ./rounds
import ./scenes {
  current_round, drawing, every_week, friday, latest_outcome, moving_to_first_sunday, new_club,
  new_member, open_postponing_form, own_id, postponing, round_of_games, skip_to, stopping, tab_in,
  utc, vote, wall_time,
}

test "a deadline that's past, too far off, in an unknown zone or missing from a repeat opens no round"
    with scenarios {
  play(() => {
    club = new_club()
    for (deadline, refusal) in [
      (wall_time("2027-03-01 08:59"), "The deadline has to be in the future."),
      (wall_time("2027-04-01 10:00"), "The deadline has to be within 31 days."),
      (wall_time("2027-03-05 18:00", "Mars/Olympus"), "That time zone isn't known."),
    ] {
      expect club.ann.send(Server.rounds.open(club.id, "Pub?", :no_options, deadline)) fails e
        and e.message == refusal
    }

    expect club.ann.send(Server.rounds.open(club.id, "Pub?", :no_options, none, true)) fails e
      and e.message == "A round needs a deadline to repeat."
    expect club.ann.send(Server.rounds.current(club.id)) is none
  })
}

test "only a host postpones a deadline, and only to a later time within 31 days" with scenarios {
  play(() => {
    club = new_club()
    round_id = round_of_games(club, until: friday())
    april = postponing(club.id, round_id, wall_time("2027-04-01 08:00"))
    expect club.bo.send(april) fails e and e.message == "Only a host can postpone a deadline."
    for (shown, refusal) in [
      ("2027-03-04 23:00", "A deadline can only be moved to a later time."),
      ("2027-03-05 23:00", "A deadline can only be moved to a later time."),
      ("2027-04-01 10:00", "The deadline has to be within 31 days."),
    ] {
      expect club.ann.send(postponing(club.id, round_id, wall_time(shown))) fails e
        and e.message == refusal
    }

    expect current_round(club).deadline == utc("2027-03-05 23:00")
    club.ann.send(april)
    vote(club, club.cy, "Azul")
    skip_to("2027-03-06 12:00")
    expect current_round(club).id == round_id
    expect current_round(club).deadline == utc("2027-04-01 08:00")
  })
}

test "a round that has no deadline can't be given one" with scenarios {
  play(() => {
    club = new_club()
    expect club.ann.send(postponing(club.id, round_of_games(club), friday())) fails e
      and e.message == "This round has no deadline."
  })
}

test "an outsider who asks about a deadline is answered as for a group that doesn't exist"
    with scenarios {
  play(() => {
    club = new_club()
    _ = round_of_games(club, until: friday())
    skip_to("2027-03-05 23:00")
    later = wall_time("2027-03-20 18:00")
    round_id = round_of_games(club, until: wall_time("2027-03-12 18:00"), repeats: true)
    for outsider in [joined("Mal"), signed_in("admin")] {
      answers = [copy club.id, "no-such-group"].map(
        id => [
          outsider.post_call(Server.rounds.current(id)),
          outsider.post_call(Server.deadlines.latest_empty(id)),
          outsider.post_call(postponing(id, round_id, later)),
          outsider.post_call(Server.deadlines.preview_schedule(id, round_id, friday().schedule())),
          outsider.post_call(moving_to_first_sunday(id, round_id)),
          outsider.post_call(stopping(id, round_id, deadline: "2027-03-12 18:00")),
        ].map(reply => (reply.status(), reply.body))
      )

      expect answers[0] == answers[1] and answers[0].all(((status, _)) => status == 404)
    }
  })
}

test "a new schedule whose time has come this very instant starts next week" {
  repeat = Repeat { saved_schedule: SavedSchedule(friday()), winners_rest: false }
  (early, due, now) = (every_week("Friday 17:00"), utc("2027-03-05 23:00"), utc("2027-03-05 22:00"))
  expect rescheduled(due, repeat, early, now - 1us).at == due
  expect rescheduled(due, repeat, early, now).at == utc("2027-03-12 22:00")
}

// ## Drawing early

test "a host draws early only once everyone has voted, and the deadline then draws nothing"
    with scenarios {
  play(() => {
    club = new_club()
    round_id = round_of_games(club, until: friday())
    vote(club, club.ann, "Catan")
    vote(club, club.bo, "Catan")
    expect club.ann.send(drawing(club.id, round_id, 2)) fails e
      and e.message.starts_with("Not everyone has voted")

    vote(club, club.cy, "Azul")
    club.ann.send(drawing(club.id, round_id, 3))
    outcome = latest_outcome(club)
    expect outcome.drawn_by == "Ann"
    skip_to("2027-03-06 12:00")
    expect latest_outcome(club) == outcome
    expect club.bo.send(Server.history.rounds(club.id)).size == 1
  })
}

test "a disabled member or a newcomer who hasn't voted holds up an early draw" with scenarios {
  is_disabled = each(true, false)
  play(() => {
    club = new_club()
    round_id = round_of_games(club, until: friday())
    for voter in [copy club.ann, copy club.bo, copy club.cy] { vote(club, voter, "Catan") }

    di_id = own_id(new_member(club.ann, club.id, "Di"), club.id)
    if is_disabled {
      signed_in("admin").send(Server.people.set_disabled(di_id, true))
    }

    expect club.ann.send(drawing(club.id, round_id, 3)) fails e
      and e.message.starts_with("Not everyone has voted")
  })
}

// ## Through the page

fn fill_in_friday(tab: BrowserTab) {
  tab.type("Question", "Which game?")
  tab.click("Draw at a deadline")
  tab.type("Date", "2027-03-05")
  tab.type("Time", "18:00")
}

test "a deadline is given in the host's own zone by default" with scenarios, test_tabs {
  play(() => {
    club = new_club()
    ann = tab_in("America/New_York", "Ann", club)
    expect not ann.is_visible("Repeat every week")
    fill_in_friday(ann)
    expect ann.value("Time zone") == "America/New_York"
    ann.click("Open the round")
    expect current_round(club).deadline == utc("2027-03-05 23:00")
    expect ann.texts(css(".timing"))
      == ["Voting ends in 4 days, on Friday, March 5, 2027 at 6:00 PM (America/New York)"]
  })
}

test "a member sees the deadline in their own time, and how long is left"
    with scenarios, test_tabs {
  play(() => {
    club = new_club()
    _ = round_of_games(club, until: friday())
    bo = tab_in("Europe/Berlin", "Bo", club)
    expect bo.texts(css(".timing"))
      == ["Voting ends in 4 days, on Saturday, March 6, 2027 at 12:00 AM (Europe/Berlin)"]
    skip_to("2027-03-05 22:48")
    expect becomes_true(2m, () => bo.has_text(css(".deadline"), "in 10 minutes"))
  })
}

test "a member reads the schedule in its own zone, in their kind of English or else the US's"
    with scenarios, test_tabs {
  (language, shown) =
    each(("en-US", "6:00 PM"), ("en-GB", "18:00"), ("de-DE", "6:00 PM"), ("ja-JP", "6:00 PM"))
  play(() => {
    club = new_club()
    _ = round_of_games(club, until: friday(), repeats: true)
    bo = tab_in("Europe/Berlin", "Bo", club, language: language)
    expect bo.has_text(css(".deadline"), "Saturday")
    expect bo.texts(css(".repeat")) == ["Repeats every Friday at {shown} (America/New_York)"]
  })
}

test "a host picks another zone and a repeat, and members see that it repeats"
    with scenarios, test_tabs {
  winners_rest = each(true, false)
  play(() => {
    club = new_club()
    ann = club.ann.open_tab("/groups/{club.id}")
    fill_in_friday(ann)
    ann.type("Time zone", "new york")
    ann.click(role(:option, name: "America/New_York"))
    ann.click("Repeat every week")
    if winners_rest { ann.click("Winners rest for one round") }
    ann.click("Open the round")
    expect current_round(club).deadline == utc("2027-03-05 23:00")
    rest = if winners_rest { ", and winners rest for one round" } else { "" }
    expect club.bo.open_tab("/groups/{club.id}").texts(css(".repeat"))
      == ["Repeats every Friday at 6:00 PM (America/New_York){rest}"]
  })
}

test "a host who is refused a deadline can still open the round without one"
    with scenarios, test_tabs {
  play(() => {
    club = new_club()
    ann = club.ann.open_tab("/groups/{club.id}")
    fill_in_friday(ann)
    ann.click("Repeat every week")
    ann.type("Date", "2027-02-28")
    ann.click("Open the round")
    expect ann.is_visible("The deadline has to be in the future.")
    ann.click("Draw at a deadline")
    ann.click("Draw at a deadline")
    expect ann.is_checked("Repeat every week") == ann.is_visible("Winners rest for one round")
    ann.click("Draw at a deadline")
    ann.click("Open the round")
    expect current_round(club).deadline is none and ann.count(css(".timing")) == 0
  })
}

test "a host postpones a deadline, starting from it as their own clock shows it"
    with scenarios, test_tabs {
  play(() => {
    club = new_club()
    _ = round_of_games(club, until: friday())
    ann = tab_in("Europe/Berlin", "Ann", club)
    open_postponing_form(ann)
    expect (ann.value("Date"), ann.value("Time")) == ("2027-03-06", "00:00")
    ann.click("Postpone")
    expect ann.is_visible("A deadline can only be moved to a later time.")
    ann.type("Time", "12:30")
    ann.click("Postpone")
    expect ann.count(css("dialog")) == 0
    expect ann.has_text(css(".deadline"), "March 6, 2027 at 12:30 PM")
    expect current_round(club).deadline == utc("2027-03-06 11:30")
  })
}

test "a host is told why they can't draw early, until they can" with scenarios, test_tabs {
  play(() => {
    club = new_club()
    _ = round_of_games(club, until: friday(), repeats: true)
    vote(club, club.ann, "Catan")
    vote(club, club.bo, "Catan")
    (ann, cy) = (club.ann.open_tab("/groups/{club.id}"), club.cy.open_tab("/groups/{club.id}"))
    expect cy.is_visible("One will be drawn at random at the deadline.")
    expect ann.is_disabled("Draw a ballot")
    expect ann.is_visible("A round that repeats is only drawn at its deadline.")

    ann.click("Manage this round")
    ann.click("Stop the repeat")
    expect ann.has_text(css("dialog"), "stays open until Friday, March 5, 2027 at 11:00 PM (UTC)")
    ann.click("Stop it")
    expect ann.is_disabled("Draw a ballot")
      and ann.has_text(css(".stage"), "Not everyone has voted")
    expect becomes_true(2s, () => cy.count(css(".repeat")) == 0) and cy.count(css(".deadline")) == 1

    cy.click("Vote for Azul")
    wait(2s)
    ann.click("Draw a ballot")
    ann.click("Draw")
    expect becomes_true(4s, () => cy.has_text(css(".stage"), "Drawn by Ann"))
  })
}

test "calling off warns that it ends the repeat, just if there's one" with scenarios, test_tabs {
  repeats = each(true, false)
  play(() => {
    club = new_club()
    _ = round_of_games(club, until: friday(), repeats: repeats)
    ann = club.ann.open_tab("/groups/{club.id}")
    ann.click("Manage this round")
    expect ann.is_visible("Stop the repeat") == repeats
    ann.click("Call off the round")
    expect ann.has_text(css("dialog"), "This also ends the weekly repeat.") == repeats
  })
}
