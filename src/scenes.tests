// The helpers that scenes share. One that a single file needs stays in that file.
// The starter's are where Stet's guide says: `play` in main.tests, `joined` and `signed_in` in
// account.tests, and `invited` in people.tests.
import calls { ExportCall, Seen }
import test_tabs { BrowserTab, css, open_blank_tab }
import time
import zone
import server/scenarios { TestClient }
import ./account { joined, sign_in_by_form, signed_in }
import ./ballots
import ./deadlines { LastRound }
import ./draws { Outcome }
import ./groups
import ./invitations
import ./memberships { Departure }
import ./options
import ./rounds
import ./schedule { Schedule, WallTime }
import ./tally { HatCount, Tally }

// ## Times

// `shown` is written as "2027-03-05 18:00".
pub fn wall_time(shown: Str, zone_name: Str = "UTC") -> WallTime {
  date = time.Date.parse(shown[..10]) else panic("that isn't a date")
  of_day = time.TimeOfDay.parse(shown[11..]) else panic("that isn't a time")
  WallTime { date, time: of_day, zone: zone_name }
}

pub fn utc(shown: Str) -> Moment {
  time.parse("{shown[..10]}T{shown[11..]}:00Z") else panic("that isn't a date and a time")
}

// This is 23:00 in UTC, on the first Friday of a scene.
pub fn friday() -> WallTime { wall_time("2027-03-05 18:00", "America/New_York") }

// `shown` is written as "Sunday 12:00".
pub fn every_week(shown: Str, zone_name: Str = "America/New_York") -> Schedule {
  days: [Str] = ["Monday", "Tuesday", "Wednesday", "Thursday", "Friday", "Saturday", "Sunday"]
  (day, some(clock)) = shown.cut(' ') else panic("that isn't a day and a time")
  Schedule {
    weekday: 1 + (days.find(day) else panic("that isn't a day")),
    time: time.TimeOfDay.parse(clock) else panic("that isn't a time"),
    zone: zone_name,
  }
}

// ## The clock

// How long it is until a time in UTC.
pub fn time_until(shown: Str) -> Duration {
  Duration.from_ms(utc(shown).ms() - scenarios.checkpoint().at)
}

// Moves the running server's clock to a time in UTC, such as "2027-03-05 23:00". It takes up to 2
// seconds to notice what's then due.
pub fn set_clock(shown: Str) { scenarios.move_clock(time_until(shown)) }

// The same, but it waits for the server to notice.
pub fn skip_to(shown: Str) {
  set_clock(shown)
  scenarios.wait(3s)
}

// Gives everyone a new day's allowance. It restarts the server, since a day passes much faster
// without one.
pub fn next_day() {
  scenarios.kill()
  scenarios.wait(24h)
  scenarios.start([])
}

// ## A group

// The group that most scenes use. Ann is its host.
pub data Club { id: Text, ann: TestClient, bo: TestClient, cy: TestClient }

pub fn new_club() -> Club {
  ann = joined("Ann")
  id = ann.send(Server.groups.start("Friday Games"))
  (bo, cy) = (new_member(ann, id, "Bo"), new_member(ann, id, "Cy"))
  Club { id, ann, bo, cy }
}

// Ann and Bo are its hosts.
pub fn club_with_two_hosts() -> Club {
  club = new_club()
  club.ann.send(Server.memberships.set_role(club.id, own_id(club.bo, club.id), :host))
  club
}

// Brings the club up to seven, for what a hat of three can't show. Returns everyone, Ann first.
pub fn fill_club(club: Club) -> List<TestClient> {
  var everyone: List<TestClient> = [copy club.ann, copy club.bo, copy club.cy]
  for name in ["Di", "Ed", "Flo", "Gus"] { everyone.push(new_member(club.ann, club.id, name)) }
  everyone
}

// Ann starts another group, which Bo, Cy and any `others` join.
pub fn regrouped(club: Club, others: [TestClient] = []) -> Club {
  id = club.ann.send(Server.groups.start("Another try"))
  joining = Server.invitations.accept(id, invitation_code(club.ann, id))
  club.bo.send(joining)
  club.cy.send(joining)
  for member in others { member.send(joining) }
  Club { ..club, id }
}

pub fn new_member(host: TestClient, group_id: Str, name: Str) -> TestClient {
  newcomer = joined(name)
  newcomer.send(Server.invitations.accept(group_id, invitation_code(host, group_id)))
  newcomer
}

pub fn invitation_code(host: TestClient, group_id: Str) -> Text {
  host.send(Server.invitations.current_code(group_id)) else panic("they aren't a host")
}

pub fn own_id(member: TestClient, group_id: Str) -> Text {
  everyone = member.send(Server.memberships.list(group_id))
  everyone.first_where(it => it.is_me)?.id else panic("they aren't listed")
}

// ## Playing a round

// Ann opens a round with no options. Returns its id.
pub fn new_round(
  club: Club,
  until: WallTime? = none,
  repeats: Bool = false,
  winners_rest: Bool = false,
) -> Text {
  club.ann.send(
    Server.rounds.open(club.id, "What shall we play?", :no_options, until, repeats, winners_rest)
  )
  current_round(club).id
}

// The same, but she then suggests Catan, Azul and Risk.
pub fn round_of_games(
  club: Club,
  until: WallTime? = none,
  repeats: Bool = false,
  winners_rest: Bool = false,
) -> Text {
  round_id = new_round(club, until, repeats, winners_rest)
  for name in ["Catan", "Azul", "Risk"] {
    club.ann.send(Server.options.suggest(club.id, round_id, name))
  }

  round_id
}

// Casts a ballot in the open round. To test a refusal or a race, call `Server.ballots.cast`.
pub fn vote(club: Club, voter: TestClient, option: Str) {
  round = voter.send(Server.rounds.current(club.id)) else panic("no round is open")
  voter.send(Server.ballots.cast(club.id, round.id, option))
}

// Opens a round in which Ann and Cy have voted for Catan and Bo for Azul, and returns its id.
pub fn split_vote(club: Club) -> Text {
  round_id = round_of_games(club)
  vote(club, club.ann, "Catan")
  vote(club, club.bo, "Azul")
  vote(club, club.cy, "Catan")
  round_id
}

// The same, but all of `fill_club`'s members have voted, and only Bo and Gus for Azul.
pub fn crowded_vote(club: Club, everyone: [TestClient]) -> Text {
  round_id = round_of_games(club)
  for place, voter in everyone {
    vote(club, voter, if place is 1 | 6 { "Azul" } else { "Catan" })
  }

  round_id
}

// The host previews this schedule for the open round, and saves it.
pub fn reschedule(club: Club, host: TestClient, schedule: Schedule) {
  round = current_round(club)
  was = round.schedule else panic("it doesn't repeat")
  shown = host.send(Server.deadlines.preview_schedule(club.id, round.id, schedule)).deadline
  host.send(rescheduling(club.id, round.id, schedule, shown, from: was))
  expect current_round(club).schedule == schedule
}

// ## Asking the server

pub fn current_round(club: Club) -> Tally {
  club.ann.send(Server.rounds.current(club.id)) else panic("no round is open")
}

// The open round, as in "Catan Risk, 0 ballots, due 2027-03-12 23:00".
pub fn round_summary(club: Club) -> Text {
  round = current_round(club)
  options = round.options.map(option => option.name).join(" ")
  deadline = zone.format("%F %H:%M", round.deadline else panic("it has no deadline"))
  "{options}, {round.ballot_count.with_noun("ballot", "ballots")}, due {deadline}"
}

// A session lasts 30 days, so this asks as someone who has just signed in.
pub fn is_round_open(club: Club) -> Bool {
  signed_in("Bo").send(Server.rounds.current(club.id)) is not none
}

pub fn latest_outcome(club: Club) -> Outcome {
  club.ann.send(Server.draws.latest(club.id)) else panic("nothing has been drawn")
}

// ## Calls that say what their sender had seen
// These only make the call, for a client to send. By default, the sender saw a round that's due on
// `friday()`.

pub fn drawing(group_id: Str, round_id: Str, ballots: Int) -> ExportCall<()> {
  Server.draws.draw(group_id, Seen.of(HatCount { round_id, ballots }))
}

pub fn calling_off(group_id: Str, round_id: Str, ballots: Int) -> ExportCall<()> {
  Server.rounds.call_off(group_id, Seen.of(HatCount { round_id, ballots }))
}

pub fn postponing(
  group_id: Str,
  round_id: Str,
  to: WallTime,
  from: Moment = utc("2027-03-05 23:00"),
) -> ExportCall<()> {
  Server.deadlines.postpone(group_id, round_id, Seen.of(from), to)
}

// `shown` is the deadline that the form was showing.
pub fn rescheduling(
  group_id: Str,
  round_id: Str,
  to: Schedule,
  shown: Moment?,
  from: Schedule = friday().schedule(),
) -> ExportCall<()> {
  Server.deadlines.change_schedule(group_id, round_id, Seen.of(from), to, shown)
}

// Moves the first Friday's round to Sunday 7 March at 12:00 in New York, which is 17:00 in UTC.
pub fn moving_to_first_sunday(group_id: Str, round_id: Str) -> ExportCall<()> {
  rescheduling(group_id, round_id, every_week("Sunday 12:00"), utc("2027-03-07 17:00"))
}

// `deadline` is in UTC.
pub fn stopping(
  group_id: Str,
  round_id: Str,
  deadline: Str = "2027-03-05 23:00",
) -> ExportCall<()> {
  Server.deadlines.stop_repeat(group_id, Seen.of(LastRound {
    id: round_id,
    deadline: utc(deadline),
  }))
}

pub fn leaving(group_id: Str, closes_group: Bool = false) -> ExportCall<()> {
  Server.memberships.leave(group_id, Seen.of(Departure { closes_group }))
}

// ## The page

// Opens the group's screen on a device that's in this zone.
pub fn tab_in(zone_name: Str, person: Str, club: Club, language: Str = "en-US") -> BrowserTab {
  tab = open_blank_tab(browser: person)
  tab.set_time_zone(zone_name)
  tab.set_language(language)
  tab.visit("/groups/{club.id}")
  sign_in_by_form(tab, person, "a-password")
  tab
}

pub fn open_schedule_form(tab: BrowserTab) {
  tab.click("Manage this round")
  tab.click("Change the schedule")
}

pub fn open_postponing_form(tab: BrowserTab) {
  tab.click("Manage this round")
  tab.click("Postpone the deadline")
}

// Whether the schedule form says this of the deadline, as in "moves to Sunday, March 7, …".
pub fn foretells(tab: BrowserTab, deadline: Str) -> Bool {
  tab.texts(css(".new-deadline p")) == ["This round's deadline {deadline}."]
}

// `day` is written as "Mar 5".
pub fn nobody_voted_on(day: Str) -> Text {
  "Nobody voted by the deadline on {day}, 2027, so nothing was drawn."
}

pub const repeat_has_ended = "That was the third empty round in a row, so the weekly repeat has ended. A host can open a new round."

// The table's rows in alphabetical order, without their gauges.
pub fn figures(tab: BrowserTab) -> List<Text> {
  width = tab.count(css("thead th")) - 1
  cells = tab.texts(css("tbody td, tbody th")).filter(cell => not cell.is_blank())
  List
    .filled_by(cells.size / width, row => cells[width * row..width * (row + 1)].join(" | "))
    .sorted()
}
