// Changing a repeat's schedule, through the server and through the page.
import server/scenarios { kill, start }
import ./deadlines { rescheduling, round_until, stopping }
import ./draws { latest_outcome }
import ./groups { Club, new_club }
import ./main { play, set_clock, skip_to }
import ./repeats { in_the_hat, vote }
import ./rounds { current_round }
import ./schedule { Schedule, every_week, friday, utc, wall_time }

// The round is due on Friday 5 March at 23:00 in UTC, and winners rest.
fn club_on_fridays() -> Club {
  club = new_club()
  _ = round_until(club, friday(), repeats: true, winners_rest: true)
  club
}

// Ann changes the schedule of the round that's open.
fn change_to(club: Club, schedule: Schedule) {
  round = current_round(club)
  was = round.schedule else panic("it doesn't repeat")
  expect club.ann.send(rescheduling(club.id, round.id, schedule, from: was)) == schedule
  expect current_round(club).schedule == schedule
}

// Cy votes in each round, and they have to be due at these times. The last is left open.
fn expect_deadlines(club: Club, deadlines: [Str]) {
  for week, deadline in deadlines {
    round = current_round(club)
    expect round.deadline == utc(deadline)
    vote(club, club.cy, round.options[0].name)
    if week < deadlines.size - 1 { skip_to(deadline) }
  }
}

test "a new schedule outlasts a restart, and keeps to its own zone's clocks" with scenarios {
  play(() => {
    club = club_on_fridays()
    change_to(club, every_week("Saturday 09:30", "Europe/Berlin"))
    kill()
    start([])
    expect_deadlines(club, [
      "2027-03-06 08:30",
      "2027-03-13 08:30",
      "2027-03-20 08:30",
      "2027-03-27 08:30",
      "2027-04-03 07:30",
    ])
  })
}

test "a new schedule may start within 24 hours, and postponing doesn't change it" with scenarios {
  play(() => {
    club = club_on_fridays()
    skip_to("2027-03-05 12:00")
    change_to(club, every_week("Friday 20:00"))
    round = current_round(club)
    expect round.deadline == utc("2027-03-06 01:00")
    club.ann.send(Server.deadlines.postpone(club.id, round.id, wall_time("2027-03-07 12:00")))
    expect club.bo.send(Server.rounds.current(club.id))?.schedule == every_week("Friday 20:00")
    expect_deadlines(club, ["2027-03-07 12:00", "2027-03-13 01:00", "2027-03-20 00:00"])
  })
}

test "a schedule whose next time is sooner leaves the deadline, and starts with the next round"
    with scenarios {
  (shown, second, third) = each(
    ("Wednesday 18:00", "2027-03-10 23:00", "2027-03-17 22:00"),
    ("Friday 17:59", "2027-03-12 22:59", "2027-03-19 21:59"),
    ("Monday 04:05", "2027-03-08 09:05", "2027-03-15 08:05"),  // It's a few minutes from now.
  )
  play(() => {
    club = club_on_fridays()
    vote(club, club.ann, "Catan")
    change_to(club, every_week(shown))
    skip_to("2027-03-05 22:59")
    expect club.bo.send(Server.draws.latest(club.id)) is none
    expect_deadlines(club, ["2027-03-05 23:00", second, third])
  })
}

test "a new schedule doesn't undo a postponement, and the round after it still has 24 hours"
    with scenarios {
  (postponed, second) =
    each(("2027-03-13 16:00", "2027-03-14 16:00"), ("2027-03-13 16:01", "2027-03-21 16:00"))
  play(() => {
    club = club_on_fridays()
    club.ann.send(Server.deadlines.postpone(club.id, current_round(club).id, wall_time(postponed)))
    change_to(club, every_week("Sunday 12:00"))
    expect_deadlines(club, [postponed, second])
  })
}

test "a change is refused, with its reason, for a member, an unknown zone or a stopped repeat"
    with scenarios {
  play(() => {
    club = club_on_fridays()
    before = current_round(club)
    sunday = rescheduling(club.id, before.id, every_week("Sunday 12:00"))
    on_mars = rescheduling(club.id, before.id, every_week("Sunday 12:00", "Mars/Olympus"))
    expect club.bo.send(sunday) fails e and e.message == "Only a host can change the schedule."
    expect club.ann.send(on_mars) fails e and e.message == "That time zone isn't known."
    expect current_round(club) == before

    club.ann.send(stopping(club.id, before.id))
    expect club.ann.send(sunday) fails e and e.message.starts_with("This round doesn't repeat")
    expect in_the_hat(club) == "Catan Azul Risk, 2027-03-05 23:00"
    expect current_round(club).schedule is none
  })
}

test "a change that comes after the deadline holds up no draw, and doesn't land in the next round"
    with scenarios {
  play(() => {
    club = club_on_fridays()
    vote(club, club.cy, "Azul")
    sunday = rescheduling(club.id, current_round(club).id, every_week("Sunday 12:00"))
    set_clock("2027-03-05 23:00")
    expect club.ann.send(sunday) fails e and e.message.contains("has reached its deadline")
    skip_to("2027-03-05 23:01")
    expect club.ann.send(sunday) fails e and e.message.contains("already been drawn")
    expect latest_outcome(club).winner == "Azul"
    expect in_the_hat(club) == "Catan Risk, 2027-03-12 23:00"
  })
}
