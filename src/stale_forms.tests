// The forms that move a deadline, with another host's change arriving while they're open.
// Add a row to `Form` for each new one.
import test_tabs { BrowserTab, css }
import zone
import server/scenarios { wait }
import ./main { play }
import ./scenes {
  Club, club_with_two_hosts, current_round, every_week, foretells, friday, open_postponing_form,
  open_schedule_form, postponing, reschedule, rescheduling, round_of_games, skip_to, stopping,
  time_until, utc, vote, wall_time,
}

test "a host who hadn't touched the schedule form is told of another host's zone"
    with scenarios, test_tabs {
  play(() => {
    club = club_with_two_hosts()
    round_id = round_of_games(club, until: friday(), repeats: true)
    ann = club.ann.open_tab("/groups/{club.id}")
    open_schedule_form(ann)
    bos = every_week("Saturday 18:00", "Europe/Berlin")
    club.bo.send(rescheduling(club.id, round_id, bos, shown: utc("2027-03-06 17:00")))
    wait(3s)
    ann.type("Weekday", "Sunday")
    ann.click("Save")
    expect current_round(club).schedule == bos
    expect current_round(club).deadline == utc("2027-03-06 17:00")
    expect ann.has_text(css("dialog"), "Another host has changed the schedule")
    expect ann.has_text(css("dialog"), "now repeats every Saturday at 6:00 PM (Europe/Berlin)")

    expect (ann.value("Weekday"), ann.value("Time"), ann.value("Time zone"))
      == ("7", "18:00", "Europe/Berlin")
    expect foretells(ann, "moves to Sunday, March 7, 2027 at 5:00 PM (UTC)")
    wait(1s)
    ann.click("Save")
    expect current_round(club).schedule == every_week("Sunday 18:00", "Europe/Berlin")
    expect current_round(club).deadline == utc("2027-03-07 17:00")
  })
}

test "a host who is postponing is told that another has, and keeps their own time"
    with scenarios, test_tabs {
  play(() => {
    club = club_with_two_hosts()
    round_id = round_of_games(club, until: friday(), repeats: true)
    ann = club.ann.open_tab("/groups/{club.id}")
    open_postponing_form(ann)
    ann.type("Date", "2027-03-09")
    club.bo.send(postponing(club.id, round_id, wall_time("2027-03-06 09:00")))
    wait(3s)
    ann.click("Postpone")
    expect current_round(club).deadline == utc("2027-03-06 09:00")
    expect ann.has_text(css("dialog"), "Another host has changed the deadline")
    expect ann.has_text(css("dialog"), "now ends on Saturday, March 6, 2027 at 9:00 AM (UTC)")

    expect (ann.value("Date"), ann.value("Time")) == ("2027-03-09", "23:00")
    wait(1s)
    ann.click("Postpone")
    expect current_round(club).deadline == utc("2027-03-09 23:00")
  })
}

// ## Every form, with every change

// Bo's changes alter the day, so `day` is a field that both hosts change.
table Form   | opener: Str             | button: Str | day: Str  | new_day: Str {
  schedule   | "Change the schedule"   | "Save"      | "Weekday" | "Sunday"
  postponing | "Postpone the deadline" | "Postpone"  | "Date"    | "2027-03-09"
}

type News = bo_votes | bo_postpones | bo_picks_a_later_day | bo_picks_a_sooner_day

fn News.happen(self, club: Club, round_id: Str) {
  match self {
    :bo_votes => vote(club, club.bo, "Azul")
    :bo_postpones => club.bo.send(postponing(club.id, round_id, wall_time("2027-03-06 09:00")))
    :bo_picks_a_later_day =>
      reschedule(club, club.bo, every_week("Saturday 09:00", "Europe/Berlin"))
    :bo_picks_a_sooner_day => reschedule(club, club.bo, every_week("Wednesday 18:00"))
  }
}

table has_to_be_told(form: Form, news: News) -> Bool {
  :schedule   | :bo_picks_a_later_day or :bo_picks_a_sooner_day => true
  :postponing | :bo_picks_a_later_day or :bo_postpones => true
  _           | _                                      => false
}

// When the news comes, among Ann's steps.
type Timing = before_she_types | between_fields | before_she_presses | after_she_presses

// Presses the form's button, which has to save just what its fields show.
fn Form.expect_to_save(self, club: Club, tab: BrowserTab) {
  (day, clock, zone_name) = (tab.value(@day), tab.value("Time"), tab.value("Time zone"))
  foretold = tab.texts(css(".new-deadline p")).join("")
  tab.click(@button)
  expect tab.count(css("dialog")) == 0
  round = current_round(club)
  deadline = round.deadline else panic("it has one")
  match self {
    :schedule => {
      expect round.schedule.map(it => Text("{it.weekday} {it.time} {it.zone}"))
        == "{day} {clock}:00 {zone_name}"
      expect foretold.contains(zone.format("%B %-d, %Y at %-I:%M %p", deadline))
    }
    :postponing => {
      expect zone_name == "UTC" and deadline == utc("{day} {clock}")
    }
  }
}

test "a form is stopped once just if another host has changed its subject, and then saves what it shows"
    with scenarios, test_tabs {
  set_time_limit(3m)
  (form, news, timing) = (each(Form.all), each(News.all), each(Timing.all))
  play(() => {
    club = club_with_two_hosts()
    round_id = round_of_games(club, until: friday(), repeats: true)
    ann = club.ann.open_tab("/groups/{club.id}")
    ann.click("Manage this round")
    ann.click(form.opener)
    for step in Timing.all {
      if step == timing {
        news.happen(club, round_id)
        if step is not :after_she_presses { wait(3s) }
      }

      match step {
        :before_she_types => ann.type(form.day, form.new_day)
        :between_fields => ann.type("Time", "20:00")
        :before_she_presses if timing is :after_she_presses => {
          ann.set_network(:late_request(1500ms))
          ann.click(form.button)
        }
        else => {}
      }
    }

    before = current_round(club)
    wait(3s)
    if has_to_be_told(form, news) {
      if timing is not :after_she_presses { ann.click(form.button) }
      expect current_round(club) == before
      expect ann.has_text(css("dialog"), "Another host has changed")
      wait(1s)
    } else if timing is :after_she_presses {
      expect ann.count(css("dialog")) == 0 and current_round(club).deadline != before.deadline
      return
    }

    form.expect_to_save(club, ann)
  })
}

test "a host is told of another's change even if their form is untouched, or it was changed back"
    with scenarios, test_tabs {
  (form, is_changed_back) = (each(Form.all), each(true, false))
  play(() => {
    club = club_with_two_hosts()
    round_id = round_of_games(club, until: friday(), repeats: true)
    ann = club.ann.open_tab("/groups/{club.id}")
    ann.click("Manage this round")
    ann.click(form.opener)
    News.bo_picks_a_later_day.happen(club, round_id)
    wait(3s)
    if is_changed_back { reschedule(club, club.bo, friday().schedule()) }

    wait(3s)
    before = current_round(club)
    ann.click(form.button)
    expect current_round(club) == before and ann.has_text(css("dialog"), "Another host has changed")
  })
}

// ## A repeat or a round that ends under a form

test "the postponing form stays open when the repeat is stopped, and its first press saves"
    with scenarios, test_tabs {
  play(() => {
    club = club_with_two_hosts()
    round_id = round_of_games(club, until: friday(), repeats: true)
    ann = club.ann.open_tab("/groups/{club.id}")
    open_postponing_form(ann)
    expect ann.has_text(css("dialog"), "Later rounds keep their usual time.")
    club.bo.send(stopping(club.id, round_id))
    wait(3s)
    expect ann.count(css("dialog")) == 1 and not ann.has_text(css("dialog"), "Later rounds")
    ann.type("Date", "2027-03-09")
    ann.click("Postpone")
    expect current_round(club).deadline == utc("2027-03-09 23:00")
  })
}

test "the schedule form closes unsaved when the repeat is stopped" with scenarios, test_tabs {
  play(() => {
    club = club_with_two_hosts()
    round_id = round_of_games(club, until: friday(), repeats: true)
    ann = club.ann.open_tab("/groups/{club.id}")
    open_schedule_form(ann)
    ann.type("Weekday", "Sunday")
    club.bo.send(stopping(club.id, round_id))
    wait(3s)
    expect ann.count(css("dialog")) == 0
    expect current_round(club).deadline == utc("2027-03-05 23:00")
  })
}

test "the schedule form closes unsaved when its round is drawn" with scenarios, test_tabs {
  play(() => {
    club = club_with_two_hosts()
    _ = round_of_games(club, until: friday(), repeats: true)
    vote(club, club.cy, "Azul")
    skip_to("2027-03-05 22:59")
    ann = club.ann.open_tab("/groups/{club.id}")
    open_schedule_form(ann)
    ann.type("Weekday", "Sunday")
    wait(time_until("2027-03-05 23:00") + 10s)
    expect ann.count(css("dialog")) == 0 and ann.texts(css(".latest-result h2")) == ["Azul"]
    expect current_round(club).schedule == every_week("Friday 18:00", "America/New_York")
    expect current_round(club).deadline == utc("2027-03-12 23:00")
  })
}
