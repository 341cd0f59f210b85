// The forms that move a deadline, with another host's change arriving while they're open.
import test_tabs { BrowserTab, css }
import server/scenarios { wait }
import ./deadlines { rescheduling, round_until }
import ./main { play }
import ./memberships { club_with_two_hosts }
import ./rounds { current_round }
import ./schedule { every_week, friday, utc, wall_time }
import ./schedule_changes { foretells, open_the_form }

test "a host who hadn't touched the schedule form is told of another host's zone"
    with scenarios, test_tabs {
  play(() => {
    club = club_with_two_hosts()
    round_id = round_until(club, friday(), repeats: true)
    ann = club.ann.open_tab("/groups/{club.id}")
    open_the_form(ann)
    bos = every_week("Saturday 18:00", "Europe/Berlin")
    _ = club.bo.send(rescheduling(club.id, round_id, bos, shown: utc("2027-03-06 17:00")))
    wait(3s)
    ann.type("Weekday", "Sunday")
    ann.click("Save")
    expect current_round(club).schedule == bos
    expect current_round(club).deadline == utc("2027-03-06 17:00")
    expect ann.has_text(css("dialog"), "Another host has changed the schedule")
    expect ann.has_text(css("dialog"), "now repeats every Saturday at 6:00 PM (Europe/Berlin)")

    expect (ann.value("Weekday"), ann.value("Time"), ann.value("Time zone"))
      == ("7", "18:00", "Europe/Berlin")
    expect foretells(ann, "moves to Sunday, March 7, 2027 at 5:00 PM (UTC)")
    wait(1s)
    ann.click("Save")
    expect current_round(club).schedule == every_week("Sunday 18:00", "Europe/Berlin")
    expect current_round(club).deadline == utc("2027-03-07 17:00")
  })
}

test "a host who is postponing is told that another has, and keeps their own time"
    with scenarios, test_tabs {
  play(() => {
    club = club_with_two_hosts()
    round_id = round_until(club, friday(), repeats: true)
    ann = club.ann.open_tab("/groups/{club.id}")
    ann.click("Manage this round")
    ann.click("Postpone the deadline")
    ann.type("Date", "2027-03-09")
    club.bo.send(Server.deadlines.postpone(club.id, round_id, wall_time("2027-03-06 09:00")))
    wait(3s)
    ann.click("Postpone")
    expect current_round(club).deadline == utc("2027-03-06 09:00")
    expect ann.has_text(css("dialog"), "Another host has changed the deadline")
    expect ann.has_text(css("dialog"), "now ends on Saturday, March 6, 2027 at 9:00 AM (UTC)")

    expect (ann.value("Date"), ann.value("Time")) == ("2027-03-09", "23:00")
    wait(1s)
    ann.click("Postpone")
    expect current_round(club).deadline == utc("2027-03-09 23:00")
  })
}
