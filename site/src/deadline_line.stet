// When a round will be drawn, in the reader's own time, and when it repeats.
import icons { Icon }
import locale
import widgets/relative_time { RelativeTime }
import ../../src/schedule { Schedule }
import ../../src/tally { Tally }

pub view DeadlineLine(round: Tally, deadline: Moment) {
  <p class="timing deadline">
    <Icon name={icons.alarm_clock}/>
    <span>
      "Voting ends " <strong><RelativeTime at={deadline}/></strong> ", on {deadline_text(deadline)}"
    </span>
  </p>
  if round.schedule is some(schedule) {
    <p class="timing repeat">
      <Icon name={icons.repeat}/>
      <span>
        "Repeats {schedule_text(schedule)}"
        if round.winners_rest { ", and winners rest for one round" }
      </span>
    </p>
  }
}

// In the reader's own zone, as in "Friday, March 5, 2027 at 6:00 PM (America/New York)".
pub fn deadline_text(deadline: Moment) -> Text {
  zone = if locale.zone_name() is some(name) {
    Text(" ({name.replace("_", " ")})")
  } else {
    Text("")
  }

  "{locale.date_time(deadline, date_style: :full)}{zone}"
}

// In the schedule's zone, as in "every Friday at 6:00 PM (America/New_York)".
pub fn schedule_text(schedule: Schedule) -> Text {
  "every {locale.weekday_name(schedule.weekday)} at {locale.time(schedule.time)} ({schedule.zone})"
}
