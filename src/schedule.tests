import ./scenes { every_week, friday, utc, wall_time }

test "a skipped time moves on by the length of the jump, and a repeated one means the first" {
  (shown, zone_name, expected) = each(
    ("2027-03-05 18:00", "America/New_York", "2027-03-05 23:00"),
    ("2027-03-14 02:00", "America/New_York", "2027-03-14 07:00"),
    ("2027-03-14 02:30", "America/New_York", "2027-03-14 07:30"),
    ("2027-03-14 03:00", "America/New_York", "2027-03-14 07:00"),
    ("2027-11-07 01:30", "America/New_York", "2027-11-07 05:30"),
    ("2027-10-31 02:30", "Europe/Berlin", "2027-10-31 00:30"),
    ("2027-10-03 02:15", "Australia/Lord_Howe", "2027-10-02 15:45"),  // a jump of half an hour
    ("2027-03-05 18:00", "Asia/Calcutta", "2027-03-05 12:30"),  // an old name, which browsers give
  )
  expect wall_time(shown, zone_name).as_deadline(utc(expected) - 1h) == utc(expected)
}

test "a deadline is in the future, and at most 31 days away" {
  at = utc("2027-03-05 23:00")
  expect friday().as_deadline(each(at - 1ms, at - 24h * 31)) == at
  expect friday().as_deadline(each(at, at + 1ms)) fails e and e.message.contains("in the future")
  expect friday().as_deadline(at - 24h * 31 - 1ms) fails e and e.message.contains("within 31 days")
}

test "a date at either end of the calendar is refused, as is a zone that isn't known" {
  now = utc("2027-03-01 09:00")
  far = wall_time(each("0000-01-01 00:00", "9999-12-31 23:59"), each("Etc/GMT-14", "Etc/GMT+12"))
  expect far.as_deadline(now) fails e and e.message.starts_with("The deadline has to be")
  unknown = wall_time("2027-03-05 18:00", each("", "Mars/Olympus", "../UTC", "+05:00"))
  expect unknown.as_deadline(now) fails e and e.message == "That time zone isn't known."
}

test "a weekly time keeps to the zone's clocks, even after a week in which they skip it" {
  (sundays, fridays) = (every_week("Sunday 02:30"), every_week("Friday 18:00"))
  expect sundays.next_from(utc("2027-03-08 07:30")).at == utc("2027-03-14 07:30")
  expect sundays.next_from(utc("2027-03-15 07:30")).at == utc("2027-03-21 06:30")
  expect fridays.next_from(utc("2027-03-12 23:00")).at == utc("2027-03-12 23:00")
  expect fridays.next_from(utc("2027-03-12 23:00") + 1ms).at == utc("2027-03-19 22:00")
  expect fridays.next_from(utc("2127-01-01 00:00")).at == utc("2127-01-03 23:00")
}

// No zone changes its clocks at noon, so that's never skipped.
test "in any zone, the next weekly time has the same weekday and clock time, and misses none" (
  pick: u16,
  hours_later: u16,
) {
  names = tzdata.names()
  first = wall_time("2027-03-05 12:00", names[Int(pick) % names.size])
  clocks = tzdata.load(first.zone) else panic("it's listed")
  earliest = first.as_deadline(utc("2027-03-01 09:00")) + 1h * (Int(hours_later) + 1)
  shown = clocks.to_local(first.schedule().next_from(earliest).at)
  expect shown.date.weekday() == 5 and shown.time == first.time

  from = clocks.to_local(earliest)
  days = time.days_between(from.date, shown.date)
  expect if from.time <= first.time { 0 <= days < 7 } else { 0 < days <= 7 }
}

test "a schedule's next time is the first that's still to come, by its zone's clocks" {
  (shown, zone_name, now, expected) = each(
    ("Friday 18:00", "America/New_York", "2027-03-05 22:59", "2027-03-05 23:00"),
    ("Friday 18:00", "America/New_York", "2027-03-05 23:00", "2027-03-12 23:00"),
    ("Friday 23:00", "Etc/GMT+12", "2027-03-06 10:59", "2027-03-06 11:00"),
    ("Saturday 00:30", "Etc/GMT-14", "2027-03-05 10:30", "2027-03-12 10:30"),

    // The clocks skip these times, and the second moves on into Sunday.
    ("Sunday 02:30", "America/New_York", "2027-03-14 07:10", "2027-03-14 07:30"),
    ("Saturday 23:30", "America/Nuuk", "2027-03-28 01:10", "2027-03-28 01:30"),

    // The clocks are about to show this for a second time, which doesn't count.
    ("Sunday 01:30", "America/New_York", "2027-11-07 06:10", "2027-11-14 06:30"),
  )
  next = every_week(shown, zone_name).next_from(utc(now) + 1us)
  expect next.at == utc(expected) and next.wall_time.as_deadline(utc(now)) == next.at
  expect next.wall_time.schedule() == every_week(shown, zone_name)
}

test "in any zone, any schedule's next time can be a deadline, and the one before it has passed" (
  pick: u16,
  weekday: Weekday,
  minutes: u16,
  hours_later: u16,
) {
  names = tzdata.names()
  of_day = time.TimeOfDay.from_ms_since_midnight(Int(minutes) % 1440 * 60_000)
  schedule = Schedule { weekday, time: of_day, zone: names[Int(pick) % names.size] }
  now = utc("2027-03-01 09:00") + 1h * Int(hours_later)
  next = schedule.next_from(now + 1us).wall_time
  expect next.date.weekday() == weekday and next.as_deadline(now) > now

  week_before = WallTime { ..next, date: next.date.plus_days(-7) else panic("it's in range") }
  expect week_before.as_deadline(now) fails e and e.message.contains("in the future")
}

// The slow model goes through every week since the first.
test "in any zone, a schedule's next time is a whole number of weeks after an earlier one" (
  pick: u16,
  day: Weekday,
  minutes: u16,
  weeks_later: u8,
) {
  names = tzdata.names()
  first = WallTime {
    ..wall_time("2027-03-0{day} 00:00", names[Int(pick) % names.size]),
    time: time.TimeOfDay.from_ms_since_midnight(Int(minutes) % 1440 * 60_000),
  }

  clocks = tzdata.load(first.zone) else panic("it's listed")
  times = List.filled_by(Int(weeks_later) + 2, week => {
    date = first.date.plus_days(7 * week) else panic("it's in range")
    match clocks.to_moment(LocalTime { date, time: first.time }) {
      :unique(at) | :ambiguous(at, _) | :skipped(_, at) => at
    }
  })

  (earlier, later) = (times[weeks_later], times[Int(weeks_later) + 1])
  for earliest in [earlier + 1us, earlier + 24h, later] {
    expect first.schedule().next_from(earliest).at == later
  }
}
