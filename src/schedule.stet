// Turns the time that a host chose into an instant, this week or in a later one.
import calls
import time
import tzdata
import zone { LocalTime, Zone }
import server/store

pub type ClockTime = time.TimeOfDay
  where it.second == 0 and it.ms == 0, "Give a time to the minute."

// What the calendar and the clock show in a named time zone, such as "America/New_York".
pub data WallTime { date: time.Date, time: ClockTime, zone: Text }

// From 1 for Monday to 7 for Sunday.
pub type Weekday = Int where 1 <= it <= 7, "Choose a day of the week."

// When a repeat's deadlines come, by the clocks of a named time zone.
pub data Schedule { weekday: Weekday, time: ClockTime, zone: Text }

// A Schedule in the form that's on disk, which has a date in place of the weekday. Only the date's
// weekday matters, so work with `schedule()`.
pub type SavedSchedule {
  pub readonly date: time.Date,
  pub readonly time: ClockTime,
  pub readonly zone: Text,
}

pub SavedSchedule is store.Row

// `example` is any one of the schedule's times.
pub fn SavedSchedule.new(example: WallTime) -> SavedSchedule {
  SavedSchedule { date: example.date, time: example.time, zone: example.zone }
}

pub fn SavedSchedule.schedule(self) -> Schedule {
  WallTime { date: @date, time: @time, zone: @zone }.schedule()
}

// Returns the schedule that has this time, and the same one in every other week.
pub fn WallTime.schedule(self) -> Schedule {
  Schedule { weekday: @date.weekday(), time: @time, zone: @zone }
}

// Returns the instant of a deadline that a host is setting or postponing at `now`.
pub fn WallTime.as_deadline(self, now: Moment) -> Moment {
  claim if succeeds { now < result <= now + 24h * 31 }

  at = instant(clocks_in(@zone), @date, @time)
  if at <= now { fail calls.invalid("The deadline has to be in the future.") }
  if at > now + 24h * 31 { fail calls.invalid("The deadline has to be within 31 days.") }
  at
}

// One of a schedule's times, as its zone's clocks show it and as an instant.
pub data Occurrence { wall_time: WallTime, at: Moment }

// Returns the schedule's first time from `earliest` on. Fails if its zone isn't known.
pub fn Schedule.next_from(self, earliest: Moment) -> Occurrence {
  claim if succeeds { result.at >= earliest }
  claim if succeeds { result.wall_time.schedule() == self }

  clocks = clocks_in(@zone)

  // The zone's date may be a day behind UTC's, and a skipped time may move on past midnight.
  var date = time.date(earliest - 48h)
  loop {
    if date.weekday() == @weekday {
      at = instant(clocks, date, @time)
      if at >= earliest {
        return Occurrence { wall_time: WallTime { date, time: @time, zone: @zone }, at }
      }
    }

    date = date.plus_days(1) else panic("the calendar goes up to the year 9999")
  }
}

fn clocks_in(zone_name: Str) -> Zone {
  tzdata.load(zone_name) else fail calls.invalid("That time zone isn't known.")
}

// A time that the clocks repeat means the first, and one that they skip moves on by the jump.
fn instant(clocks: Zone, date: time.Date, of_day: time.TimeOfDay) -> Moment {
  match clocks.to_moment(LocalTime { date, time: of_day }) {
    :unique(at) | :ambiguous(at, _) | :skipped(_, at) => at
  }
}
