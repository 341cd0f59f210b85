// When a round will be drawn, in the reader's own time, and when it repeats.
import icons { Icon }
import locale
import widgets/relative_time { RelativeTime }
import ../../src/schedule { Schedule }
import ../../src/tally { Tally }

pub view DeadlineLine(round: Tally, deadline: Moment) {
  <p class="timing deadline">
    <Icon name={icons.alarm_clock}/>
    <span>
      "Voting ends " <strong><RelativeTime at={deadline}/></strong> ", on {in_full(deadline)}"
    </span>
  </p>
  if round.schedule is some(schedule) {
    <p class="timing repeat">
      <Icon name={icons.repeat}/>
      <span>
        "Repeats {in_words(schedule)}"
        if round.winners_rest { ", and winners rest for one round" }
      </span>
    </p>
  }
}

// This names the weekday, and the reader's zone.
pub fn in_full(deadline: Moment) -> Text {
  zone = if locale.zone_name() is some(name) {
    Text(" ({name.replace("_", " ")})")
  } else {
    Text("")
  }

  "{locale.date_time(deadline, date_style: :full)}{zone}"
}

pub fn in_words(schedule: Schedule) -> Text {
  "every {locale.weekday_name(schedule.weekday)} at {locale.time(schedule.time)} ({schedule.zone})"
}
