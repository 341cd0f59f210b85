// Changing a repeat's schedule, through the server and through the page.
import tasks
import test_tabs { BrowserTab, css, role }
import zone
import server/scenarios { becomes_true, kill, start, stored_rows, wait }
import ./ballots
import ./draws
import ./groups
import ./main { play }
import ./rounds
import ./scenes {
  Club, club_with_two_hosts, current_round, every_week, foretells, friday, is_round_open,
  latest_outcome, moving_to_first_sunday, new_club, open_schedule_form, postponing, regrouped,
  reschedule, rescheduling, round_of_games, round_summary, set_clock, skip_to, stopping, tab_in,
  time_until, utc, vote, wall_time,
}

// The round is due on Friday 5 March at 23:00 in UTC, and winners rest.
fn club_on_fridays() -> Club {
  club = new_club()
  _ = round_of_games(club, until: friday(), repeats: true, winners_rest: true)
  club
}

// Cy votes in each round, and they have to be due at these times. The last is left open.
fn expect_deadlines(club: Club, deadlines: [Str]) {
  for week, deadline in deadlines {
    round = current_round(club)
    expect round.deadline == utc(deadline)
    vote(club, club.cy, round.options[0].name)
    if week < deadlines.size - 1 { skip_to(deadline) }
  }
}

test "a new schedule outlasts a restart, and keeps to its own zone's clocks" with scenarios {
  play(() => {
    club = club_on_fridays()
    reschedule(club, club.ann, every_week("Saturday 09:30", "Europe/Berlin"))
    kill()
    start([])
    expect_deadlines(club, [
      "2027-03-06 08:30",
      "2027-03-13 08:30",
      "2027-03-20 08:30",
      "2027-03-27 08:30",
      "2027-04-03 07:30",
    ])
  })
}

test "a new schedule may start within 24 hours, and postponing doesn't change it" with scenarios {
  play(() => {
    club = club_on_fridays()
    skip_to("2027-03-05 12:00")
    reschedule(club, club.ann, every_week("Friday 20:00"))
    round = current_round(club)
    expect round.deadline == utc("2027-03-06 01:00")
    club.ann.send(
      postponing(club.id, round.id, wall_time("2027-03-07 12:00"), from: utc("2027-03-06 01:00"))
    )
    expect club.bo.send(Server.rounds.current(club.id))?.schedule == every_week("Friday 20:00")
    expect_deadlines(club, ["2027-03-07 12:00", "2027-03-13 01:00", "2027-03-20 00:00"])
  })
}

test "a schedule whose next time is sooner leaves the deadline, and starts with the next round"
    with scenarios {
  (shown, second, third) = each(
    ("Wednesday 18:00", "2027-03-10 23:00", "2027-03-17 22:00"),
    ("Friday 17:59", "2027-03-12 22:59", "2027-03-19 21:59"),
    ("Monday 04:05", "2027-03-08 09:05", "2027-03-15 08:05"),  // It's a few minutes from now.
  )
  play(() => {
    club = club_on_fridays()
    vote(club, club.ann, "Catan")
    reschedule(club, club.ann, every_week(shown))
    skip_to("2027-03-05 22:59")
    expect club.bo.send(Server.draws.latest(club.id)) is none
    expect_deadlines(club, ["2027-03-05 23:00", second, third])
  })
}

test "a new schedule doesn't undo a postponement, and the round after it still has 24 hours"
    with scenarios {
  (postponed, second) =
    each(("2027-03-13 16:00", "2027-03-14 16:00"), ("2027-03-13 16:01", "2027-03-21 16:00"))
  play(() => {
    club = club_on_fridays()
    club.ann.send(postponing(club.id, current_round(club).id, wall_time(postponed)))
    reschedule(club, club.ann, every_week("Sunday 12:00"))
    expect_deadlines(club, [postponed, second])
  })
}

test "a change is refused, with its reason, for a member, an unknown zone or a stopped repeat"
    with scenarios {
  play(() => {
    club = club_on_fridays()
    before = current_round(club)
    sunday = moving_to_first_sunday(club.id, before.id)
    martian = every_week("Sunday 12:00", "Mars/Olympus")
    on_mars = rescheduling(club.id, before.id, martian, shown: utc("2027-03-07 17:00"))
    expect club.bo.send(sunday) fails e and e.message == "Only a host can change the schedule."
    expect club.ann.send(on_mars) fails e and e.message == "That time zone isn't known."
    expect current_round(club) == before

    club.ann.send(stopping(club.id, before.id))
    expect club.ann.send(sunday) fails e and e.message.starts_with("This round doesn't repeat")
    expect round_summary(club) == "Catan Azul Risk, 0 ballots, due 2027-03-05 23:00"
    expect current_round(club).schedule is none
  })
}

test "a change that comes after the deadline holds up no draw, and doesn't land in the next round"
    with scenarios {
  play(() => {
    club = club_on_fridays()
    vote(club, club.cy, "Azul")
    sunday = moving_to_first_sunday(club.id, current_round(club).id)
    set_clock("2027-03-05 23:00")
    expect club.ann.send(sunday) fails e and e.message.contains("has reached its deadline")
    skip_to("2027-03-05 23:01")
    expect club.ann.send(sunday) fails e and e.message.contains("already been drawn")
    expect latest_outcome(club).winner == "Azul"
    expect round_summary(club) == "Catan Risk, 0 ballots, due 2027-03-12 23:00"
  })
}

// ## What carries on

test "every ballot stays for the draw, and just the option that wins rests, whichever it is"
    with scenarios {
  set_time_limit(3m)
  play(() => {
    founders = new_club()
    var clubs = List<Club>()

    // With this many groups, the chance that some ballot is never drawn is under one in a million.
    for _ in 0..40 {
      club = regrouped(founders)
      _ = round_of_games(club, until: friday(), repeats: true, winners_rest: true)
      vote(club, club.ann, "Catan")
      vote(club, club.bo, "Azul")
      vote(club, club.cy, "Risk")
      reschedule(club, club.ann, every_week("Sunday 12:00"))
      clubs.push(club)
    }

    skip_to("2027-03-07 17:00")
    var drawn = Set<Text>()
    for club in clubs {
      outcome = latest_outcome(club)
      expect outcome.round.options.flat_map(it => it.voters.map(by => Text("{by.name} {it.name}")))
        == ["Ann Catan", "Bo Azul", "Cy Risk"]
      others = outcome.round.options.map(it => it.name).filter(name => name != outcome.winner)
      expect others.size == 2
        and round_summary(club) == "{others.join(" ")}, 0 ballots, due 2027-03-14 16:00"
      _ = drawn.add("{outcome.drawn_voter.name} {outcome.winner}")
    }

    expect drawn.size == 3
  })
}

// It's then Monday 8 March, and Azul is resting.
fn club_after_azul_wins() -> Club {
  club = club_on_fridays()
  vote(club, club.cy, "Azul")
  skip_to("2027-03-05 23:00")
  skip_to("2027-03-08 12:00")
  club
}

test "the resting winner and the count of empty rounds carry on through changes" with scenarios {
  play(() => {
    club = club_after_azul_wins()
    reschedule(club, club.ann, every_week("Saturday 18:00"))
    expect round_summary(club) == "Catan Risk, 0 ballots, due 2027-03-13 23:00"
    skip_to("2027-03-13 23:00")
    expect round_summary(club) == "Catan Risk Azul, 0 ballots, due 2027-03-20 22:00"
    skip_to("2027-03-15 12:00")
    reschedule(club, club.ann, every_week("Sunday 18:00"))
    expect round_summary(club) == "Catan Risk Azul, 0 ballots, due 2027-03-21 22:00"
    skip_to("2027-03-21 22:00")
    expect round_summary(club) == "Catan Risk Azul, 0 ballots, due 2027-03-28 22:00"
    skip_to("2027-03-28 22:00")
    expect not is_round_open(club)
  })
}

test "a host who has had their 100 can change a schedule, which uses up nobody's" with scenarios {
  set_time_limit(2m)
  play(() => {
    club = club_on_fridays()
    for _ in 2..100 { _ = club.ann.send(Server.groups.start("Spam")) }
    expect club.ann.post_call(Server.groups.start("One too many")).status() >= 400
    counts = stored_rows("starts")
    reschedule(club, club.ann, every_week("Sunday 12:00"))
    expect stored_rows("starts") == counts
  })
}

// ## At the same time

test "of two hosts who change it together just one succeeds, and a vote beside them is kept"
    with scenarios {
  set_time_limit(3m)
  play(() => {
    club = club_with_two_hosts()
    round_id = round_of_games(club, until: friday(), repeats: true)
    (saturday, sunday) = (every_week("Saturday 12:00"), every_week("Sunday 12:00"))
    replies = simulate(only: [], () => tasks.map_index(3, i => match i {
      0 => club.ann.post_call(
        rescheduling(club.id, round_id, saturday, shown: utc("2027-03-06 17:00"))
      )
      1 => club.bo.post_call(
        rescheduling(club.id, round_id, sunday, shown: utc("2027-03-07 17:00"))
      )
      else => club.cy.post_call(Server.ballots.cast(club.id, round_id, "Risk"))
    }))

    expect replies[..2].map(reply => Int(reply.status())).sorted() == [200, 400]
    expect replies.count(reply => reply.body.contains("changed_elsewhere")) == 1
    round = current_round(club)
    expect round.ballot_count == 1
    expect if replies[0].status() == 200 {
      round.schedule == saturday and round.deadline == utc("2027-03-06 17:00")
    } else {
      round.schedule == sunday and round.deadline == utc("2027-03-07 17:00")
    }
  })
}

test "a change that's sent as the deadline passes either moves it, or is refused and has no effect"
    with scenarios {
  set_time_limit(3m)
  lead = each(0ms, 1ms, 2ms, 5ms, 50ms)
  play(() => {
    club = club_on_fridays()
    vote(club, club.cy, "Azul")
    skip_to("2027-03-05 22:59")
    sunday = moving_to_first_sunday(club.id, current_round(club).id)
    wait(time_until("2027-03-05 23:00") - lead)
    status = simulate(only: [], () => club.ann.post_call(sunday)).status()
    wait(3s)
    if status == 200 {
      expect club.bo.send(Server.draws.latest(club.id)) is none
      expect current_round(club).deadline == utc("2027-03-07 17:00")
    } else {
      expect status == 400 and round_summary(club) == "Catan Risk, 0 ballots, due 2027-03-12 23:00"
    }
  })
}

// ## Through the page

fn reads(tab: BrowserTab, schedule: Str) -> Bool {
  tab.texts(css(".repeat")) == ["Repeats every {schedule}, and winners rest for one round"]
}

test "a host moves game night to Sunday, and a member who is watching sees that"
    with scenarios, test_tabs {
  play(() => {
    club = club_on_fridays()
    (ann, bo) = (club.ann.open_tab("/groups/{club.id}"), club.bo.open_tab("/groups/{club.id}"))
    bo.click("Vote for Azul")
    open_schedule_form(ann)
    ann.type("Weekday", "Sunday")
    ann.type("Time", "12:00")
    ann.click("Save")
    expect ann.count(css("dialog")) == 0
    expect becomes_true(2s, () => reads(bo, "Sunday at 12:00 PM (America/New_York)"))
    expect bo.has_text(css(".deadline"), "Sunday, March 7, 2027 at 5:00 PM (UTC)")

    skip_to("2027-03-06 12:00")
    expect bo.is_visible("Voted for Azul") and bo.is_visible("1 ballot in the hat")
    expect club.bo.send(Server.draws.latest(club.id)) is none
    skip_to("2027-03-07 17:00")
    expect latest_outcome(club).winner == "Azul"
    expect round_summary(club) == "Catan Risk, 0 ballots, due 2027-03-14 16:00"
  })
}

test "a schedule that starts on a time which the clocks skip still reads as it was given"
    with scenarios, test_tabs {
  play(() => {
    club = club_after_azul_wins()
    reschedule(club, club.ann, every_week("Sunday 02:30"))
    bo = tab_in("America/New_York", "Bo", club)
    expect round_summary(club) == "Catan Risk, 0 ballots, due 2027-03-14 07:30"
    expect bo.has_text(css(".deadline"), "March 14, 2027 at 3:30 AM")
    expect reads(bo, "Sunday at 2:30 AM (America/New_York)")
    skip_to("2027-03-14 07:30")
    expect round_summary(club) == "Catan Risk Azul, 0 ballots, due 2027-03-21 06:30"
    expect bo.has_text(css(".deadline"), "March 21, 2027 at 2:30 AM")
    expect reads(bo, "Sunday at 2:30 AM (America/New_York)")
  })
}

test "the form starts with the repeat's own day, time and zone, and takes another zone"
    with scenarios, test_tabs {
  set_time_limit(3m)
  play(() => {
    club = club_on_fridays()
    postponed = wall_time("2027-03-06 07:00", "Europe/London")
    club.ann.send(postponing(club.id, current_round(club).id, postponed))
    ann = tab_in("Asia/Tokyo", "Ann", club)
    open_schedule_form(ann)
    expect (ann.value("Weekday"), ann.value("Time"), ann.value("Time zone"))
      == ("5", "18:00", "America/New_York")

    ann.type("Time zone", "Mars/Olympus")
    ann.click("Save")
    expect ann.is_visible("Choose one of the options.")
    expect current_round(club).schedule == friday().schedule()

    ann.type("Weekday", "Saturday")
    ann.type("Time", "09:30")
    ann.type("Time zone", "berl")
    ann.click(role(:option, name: "Europe/Berlin"))
    ann.click("Save")
    expect reads(ann, "Saturday at 9:30 AM (Europe/Berlin)")
    expect current_round(club).deadline == utc("2027-03-06 08:30")
    open_schedule_form(ann)
    expect (ann.value("Weekday"), ann.value("Time"), ann.value("Time zone"))
      == ("6", "09:30", "Europe/Berlin")
  })
}

test "the page only offers the change while the round repeats" with scenarios, test_tabs {
  play(() => {
    club = club_on_fridays()
    ann = club.ann.open_tab("/groups/{club.id}")
    ann.click("Manage this round")
    expect ann.is_visible("Change the schedule")
    ann.click("Stop the repeat")
    ann.click("Stop it")
    ann.click("Manage this round")
    expect ann.is_visible("Postpone the deadline") and not ann.is_visible("Change the schedule")
  })
}

test "a host whose form is out of date is stopped once, and doesn't undo another host's change"
    with scenarios, test_tabs {
  is_request_late = each(true, false)
  play(() => {
    club = club_with_two_hosts()
    round_id = round_of_games(club, until: friday(), repeats: true, winners_rest: true)
    ann = club.ann.open_tab("/groups/{club.id}")
    open_schedule_form(ann)
    ann.type("Time", "20:00")
    if is_request_late {
      ann.set_network(:late_request(1500ms))
      ann.click("Save")
    }

    sunday = every_week("Sunday 18:00")
    club.bo.send(rescheduling(club.id, round_id, sunday, shown: utc("2027-03-07 23:00")))
    wait(3s)
    if not is_request_late { ann.click("Save") }
    expect current_round(club).schedule == sunday
    expect ann.has_text(css("dialog"), "changed")
    wait(2s)
    ann.click("Save")
    expect reads(ann, "Sunday at 8:00 PM (America/New_York)")
  })
}

// ## Saving the same schedule

test "saving an untouched form leaves a round that was postponed" with scenarios, test_tabs {
  play(() => {
    club = club_on_fridays()
    vote(club, club.cy, "Azul")
    sunday = wall_time("2027-03-07 12:00")
    club.ann.send(postponing(club.id, current_round(club).id, sunday))
    skip_to("2027-03-06 12:00")
    ann = club.ann.open_tab("/groups/{club.id}")
    open_schedule_form(ann)
    expect foretells(ann, "stays on Sunday, March 7, 2027 at 12:00 PM (UTC)")
    ann.click("Save")
    expect ann.count(css("dialog")) == 0
    expect_deadlines(club, ["2027-03-07 12:00", "2027-03-12 23:00"])
    expect 0s <= latest_outcome(club).drawn_at - utc("2027-03-07 12:00") < 3s
  })
}

test "saving an untouched form leaves a round that its schedule hasn't yet taken over"
    with scenarios, test_tabs {
  play(() => {
    club = club_on_fridays()
    reschedule(club, club.ann, every_week("Wednesday 18:00"))
    skip_to("2027-03-04 12:00")
    ann = club.ann.open_tab("/groups/{club.id}")
    open_schedule_form(ann)
    ann.click("Save")
    expect ann.count(css("dialog")) == 0
    expect_deadlines(club, ["2027-03-05 23:00", "2027-03-10 23:00"])
  })
}

// ## Showing the deadline first

test "the form shows where the deadline would go, in the host's own time, and saves none of it"
    with scenarios, test_tabs {
  (device, next_week, same, later) = each(
    (
      "UTC",
      "Friday, March 12, 2027 at 10:00 PM",
      "Friday, March 5, 2027 at 11:00 PM",
      "Saturday, March 6, 2027 at 1:00 AM",
    ),
    (
      "Asia/Tokyo",
      "Saturday, March 13, 2027 at 7:00 AM",
      "Saturday, March 6, 2027 at 8:00 AM",
      "Saturday, March 6, 2027 at 10:00 AM",
    ),
  )
  play(() => {
    club = club_on_fridays()
    skip_to("2027-03-05 22:50")
    (ann, before) = (tab_in(device, "Ann", club), stored_rows("open_rounds"))
    open_schedule_form(ann)
    ann.type("Time", "17:00")
    expect foretells(ann, "moves to {next_week} ({device})")
    ann.type("Time", "17:55")
    expect foretells(ann, "stays on {same} ({device})")
    ann.type("Time", "20:00")
    expect foretells(ann, "moves to {later} ({device})")
    ann.click("Cancel")
    expect stored_rows("open_rounds") == before
  })
}

test "the form shows no deadline, and saves none, while a field is incomplete"
    with scenarios, test_tabs {
  set_time_limit(3m)
  play(() => {
    club = club_on_fridays()
    ann = club.ann.open_tab("/groups/{club.id}")
    open_schedule_form(ann)
    ann.type("Weekday", "Sunday")
    for (field, partial, whole, problem) in [
      ("Time", "", "18:00", "This is required."),
      ("Time zone", "", "America/New_York", "This is required."),
      ("Time zone", "Europe/Ber", "america/new_york", "Choose one of the options."),
    ] {
      ann.type(field, partial)
      expect ann.count(css(".new-deadline p")) == 0
      ann.press_in("Time", "enter")
      expect ann.is_visible(problem) and ann.count(css(".new-deadline p")) == 0
      ann.type(field, whole)
      expect foretells(ann, "moves to Sunday, March 7, 2027 at 11:00 PM (UTC)")
    }

    expect current_round(club).schedule == friday().schedule()
  })
}

test "a form that has shown no deadline yet only saves the schedule that's already there"
    with scenarios {
  play(() => {
    club = club_on_fridays()
    (round_id, before) = (current_round(club).id, stored_rows("open_rounds"))
    club.ann.send(rescheduling(club.id, round_id, friday().schedule(), shown: none))
    sunday = rescheduling(club.id, round_id, every_week("Sunday 12:00"), shown: none)
    expect club.ann.send(sunday) fails e and e.message.contains("hadn't been shown")
    expect stored_rows("open_rounds") == before
  })
}

test "a save that arrives after its time has passed is stopped, and shows the new deadline"
    with scenarios, test_tabs {
  play(() => {
    club = club_on_fridays()
    skip_to("2027-03-05 22:54")
    ann = club.ann.open_tab("/groups/{club.id}")
    open_schedule_form(ann)
    ann.type("Time", "17:55")
    expect foretells(ann, "stays on Friday, March 5, 2027 at 11:00 PM (UTC)")
    wait(time_until("2027-03-05 22:55") - 500ms)
    ann.set_network(:late_request(1s))
    ann.click("Save")
    wait(3s)
    expect current_round(club).schedule == friday().schedule()
    expect current_round(club).deadline == utc("2027-03-05 23:00")
    expect ann.has_text(css("dialog"), "a deadline that you hadn't been shown")
    expect foretells(ann, "moves to Friday, March 12, 2027 at 10:55 PM (UTC)")

    wait(time_until("2027-03-05 22:56"))
    ann.click("Save")
    expect reads(ann, "Friday at 5:55 PM (America/New_York)")
    expect current_round(club).deadline == utc("2027-03-12 22:55")
  })
}

// Presses Save, which has to give the deadline that's showing, or else change nothing and return
// false. `meanwhile` happens while the request is on its way.
fn saves_as_shown(club: Club, tab: BrowserTab, meanwhile: fn()) -> Bool {
  shown = tab.texts(css(".new-deadline p"))
  tab.set_network(:late_request(1s))
  tab.click("Save")
  meanwhile()
  before = current_round(club)
  wait(3s)
  after = current_round(club)
  if tab.count(css("dialog")) > 0 {
    expect after == before
    return false
  }

  change = if after.deadline == before.deadline { "stays on" } else { "moves to" }
  deadline = zone.format("%A, %B %-d, %Y at %-I:%M %p", after.deadline else panic("it has one"))
  expect shown == ["This round's deadline {change} {deadline} (UTC)."]
  true
}

// The schedule's time comes `minutes_ahead` after Ann fills in the form.
test "whatever happens before Save, the round only gets a deadline that the form was showing" (
  hours_in: u8,
  minutes_ahead: u8,
  minutes_waited: u8,
  is_postponed: Bool,
) with scenarios, test_tabs {
  set_time_limit(3m)
  play(() => {
    club = club_with_two_hosts()
    round_id = round_of_games(club, until: friday(), repeats: true)
    opened_at = utc("2027-03-01 10:00") + 1h * (Int(hours_in) % 100)
    skip_to(zone.format("%F %H:%M", opened_at))
    ann = club.ann.open_tab("/groups/{club.id}")
    open_schedule_form(ann)
    in_new_york = opened_at + 1m * Int(minutes_ahead) - 5h
    ann.type("Weekday", zone.format("%A", in_new_york))
    ann.type("Time", zone.format("%H:%M", in_new_york))
    skip_to(zone.format("%F %H:%M", opened_at + 1m * (1 + Int(minutes_waited))))

    later = postponing(club.id, round_id, wall_time("2027-03-20 12:00"))
    expect saves_as_shown(club, ann, () => if is_postponed { club.bo.send(later) })
      or saves_as_shown(club, ann, () => {})
  })
}

test "Save keeps its place as the deadline comes and goes" with scenarios, test_tabs {
  set_time_limit(3m)
  play(() => {
    club = club_on_fridays()
    ann = tab_in("America/Los_Angeles", "Ann", club)
    open_schedule_form(ann)
    for width in [360, 1000] {
      ann.resize(width, 800)
      ann.type("Time", "")
      without = ann.bounding_box("Save").y
      ann.type("Time", "20:00")
      expect ann.count(css(".new-deadline p")) == 1 and ann.bounding_box("Save").y == without
    }
  })
}

test "a form that was offline as it changed shows no old deadline, and a lost reply saves once"
    with scenarios, test_tabs {
  play(() => {
    club = club_on_fridays()
    ann = club.ann.open_tab("/groups/{club.id}")
    open_schedule_form(ann)
    ann.set_network(:offline)
    ann.type("Weekday", "Sunday")
    wait(1m)
    expect ann.count(css(".new-deadline p")) == 0
    ann.set_network(:ok)
    wait(10s)
    expect not saves_as_shown(club, ann, () => {})
    expect foretells(ann, "moves to Sunday, March 7, 2027 at 11:00 PM (UTC)")

    ann.set_network(:lost_reply(1))
    ann.click("Save")
    wait(10s)
    expect ann.count(css("dialog")) == 0 and not ann.has_text(css("body"), "nothing was saved")
    expect current_round(club).deadline == utc("2027-03-07 23:00")
  })
}
