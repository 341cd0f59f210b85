import calls { Edit }
import test_tabs { css }
import time
import server/scenarios { becomes_true, kill, start, stored_rows, wait }
import ./account { signed_in }
import ./ballots
import ./draws
import ./groups
import ./history
import ./main { play }
import ./options
import ./round { round_with }
import ./rounds
import ./scenes {
  calling_off, club_with_two_hosts, current_round, drawing, friday, is_round_open, latest_outcome,
  leaving, new_club, new_round, nobody_voted_on, postponing, repeat_has_ended, round_of_games,
  round_summary, skip_to, stopping, time_until, utc, vote, wall_time,
}
import ./schedule { SavedSchedule }

const cys_azul = Resting {
  name: "Azul",
  suggestion: Suggestion { suggested_by: "cy", note: "Tiles" },
}

const bos = Suggestion { suggested_by: "bo", note: "" }

// A round that's due on the first Friday, with Catan and Risk, while Cy's Azul rests.
fn while_azul_rests() -> Round {
  repeat = Repeat { saved_schedule: SavedSchedule(friday()), winners_rest: true, resting: cys_azul }
  var round = Round { ..round_with([]), deadline: Deadline { at: utc("2027-03-05 23:00"), repeat } }
  round.withdraw("Azul")
  round
}

// What follows a round that ends on time.
fn after(round: Round, winner: Text?) -> Round {
  deadline = round.deadline else panic("it has no deadline")
  next_round(round, winner, "next", deadline.at + 5ms) else panic("the repeat has ended")
}

test "a winner returns after one round, even an empty one, with its note and suggester" {
  (winner, expected) = each<(Text?, Text)>(("Risk", "Catan Azul"), (none, "Catan Risk Azul"))
  next = after(while_azul_rests(), winner)
  expect next.options.keys().join(" ") == expected
  expect next.options.get("Azul") == cys_azul.suggestion
}

test "a winner doesn't return beside a twin, or if its twin has just won" {
  twin = Text(each("Azul", "azul", "AZUL"))
  var round = while_azul_rests()
  round.suggest(twin, bos)
  beside = after(round, "Risk")
  expect beside.options.keys() == ["Catan", twin] and beside.options.get(twin) == bos
  expect after(beside, none).options.keys() == ["Catan", twin, "Risk"]

  rested_again = after(round, twin)
  expect rested_again.options.keys() == ["Catan", "Risk"]
  expect after(rested_again, none).options.get(twin) == bos
}

test "a winner that an earlier build saved with odd spacing doesn't return beside its twin" {
  var round = while_azul_rests()
  for name in ["Lost Cities", "Lost  Cities"] { round.options[name] = bos }
  expect after(after(round, "Lost  Cities"), none).options.keys()
    == ["Catan", "Risk", "Lost Cities", "Azul"]
}

test "a winner returns as a 30th option, but never as a 31st" {
  var round = while_azul_rests()
  for number in 3..=30 { round.suggest("Game {number}", bos) }
  expect after(round, "Risk").options.has("Azul")

  var full = after(round, none)
  expect full.options.size == 30 and not full.options.has("Azul")
  full.withdraw("Risk")
  expect not after(full, none).options.has("Azul")
}

test "only three empty rounds in a row end a repeat" {
  twice_empty = after(after(while_azul_rests(), none), none)
  expect next_round(twice_empty, none, "next", utc("2027-03-19 22:00")) is none
  expect after(after(after(twice_empty, "Risk"), none), none).repeats()
}

test "the next deadline is the first usual one that's at least 24 hours away" {
  (deadline, lateness, expected) = each(
    ("2027-03-05 23:00", 0s, "2027-03-12 23:00"),
    ("2027-03-11 23:00", 5ms, "2027-03-12 23:00"),
    ("2027-03-11 23:01", 0s, "2027-03-19 22:00"),
    ("2027-03-11 22:00", 1h, "2027-03-12 23:00"),
    ("2027-03-11 22:00", 1h + 1ms, "2027-03-19 22:00"),
    ("2027-03-05 23:00", 24h * 365, "2028-03-10 23:00"),
  )
  var round = while_azul_rests()
  if edit round.deadline is some(postponed) { postponed.at = utc(deadline) }
  expect next_round(round, "Risk", "next", utc(deadline) + lateness)?.deadline?.at == utc(expected)
}

// ## Through the server

test "winners take turns to rest, and three empty weeks end the repeat" with scenarios {
  play(() => {
    club = new_club()
    _ = round_of_games(club, until: friday(), repeats: true, winners_rest: true)
    vote(club, club.cy, "Azul")
    skip_to("2027-03-05 23:00")
    expect latest_outcome(club).winner == "Azul"
    expect round_summary(club) == "Catan Risk, 0 ballots, due 2027-03-12 23:00"
    vote(club, club.bo, "Risk")
    skip_to("2027-03-12 23:00")
    expect round_summary(club) == "Catan Azul, 0 ballots, due 2027-03-19 22:00"
    skip_to("2027-03-19 22:00")
    expect round_summary(club) == "Catan Azul Risk, 0 ballots, due 2027-03-26 22:00"
    skip_to("2027-03-26 22:00")
    expect round_summary(club) == "Catan Azul Risk, 0 ballots, due 2027-04-02 22:00"
    skip_to("2027-04-02 22:00")
    expect not is_round_open(club)
    expect signed_in("Bo").send(Server.history.rounds(club.id)).map(it => it.winner)
      == ["Azul", "Risk"]
  })
}

test "a server that was down draws as it starts, and makes no rounds for the missed weeks"
    with scenarios {
  play(() => {
    club = new_club()
    round_id = round_of_games(club, until: friday(), repeats: true)
    vote(club, club.cy, "Azul")
    skip_to("2027-03-05 22:00")
    kill()
    wait(time_until("2027-03-19 12:00"))
    start([])
    expect club.ann.post_call(calling_off(club.id, round_id, 1)).status() == 400
    expect club.cy.post_call(Server.ballots.cast(club.id, round_id, "Catan")).status() == 400

    wait(1s)
    (results, next) = (club.bo.send(Server.history.rounds(club.id)), current_round(club))
    expect results.map(it => Text("{it.winner} {time.date(it.drawn_at)}")) == ["Azul 2027-03-19"]
    expect round_summary(club) == "Catan Azul Risk, 0 ballots, due 2027-03-26 22:00"
    kill()
    start([])
    wait(5s)
    expect club.bo.send(Server.history.rounds(club.id)) == results and current_round(club) == next
  })
}

test "a crash or a failed disk at the deadline leaves one result, and one next round"
    with scenarios {
  set_time_limit(3m)
  play(() => {
    club = new_club()
    round_id = round_of_games(club, until: friday(), repeats: true)
    vote(club, club.cy, "Azul")
    vote(club, club.bo, "Risk")
    skip_to("2027-03-05 22:59")
    wait(time_until("2027-03-05 23:00") - 100ms)
    simulate(() => wait(1s))
    first_seen = club.bo.send(Server.draws.latest(club.id))
    kill()
    start([])
    wait(1s)
    expect first_seen is none or first_seen?.drawn_voter == latest_outcome(club).drawn_voter
    expect club.bo.send(Server.history.rounds(club.id)).map(it => it.id) == [round_id]
    expect round_summary(club) == "Catan Azul Risk, 0 ballots, due 2027-03-12 23:00"
  })
}

test "a rewording lasts, postponing moves one round, and calling off ends the repeat"
    with scenarios {
  play(() => {
    club = new_club()
    first = round_of_games(club, until: friday(), repeats: true, winners_rest: true)
    saturday = wall_time("2027-03-06 12:00", "America/New_York")
    club.ann.send(postponing(club.id, first, saturday))
    rewording = Edit<round.Question>.of("What shall we play?", "Which game?")
    _ = club.ann.send(Server.rounds.reword(club.id, first, rewording))
    vote(club, club.cy, "Azul")
    skip_to("2027-03-06 16:59")
    expect current_round(club).id == first
    skip_to("2027-03-06 17:00")
    expect current_round(club).question == "Which game?"
    expect round_summary(club) == "Catan Risk, 0 ballots, due 2027-03-12 23:00"

    club.bo.send(Server.options.suggest(club.id, current_round(club).id, "azul"))
    vote(club, club.cy, "Risk")
    skip_to("2027-03-12 23:00")
    expect round_summary(club) == "Catan azul, 0 ballots, due 2027-03-19 22:00"

    vote(club, club.cy, "Catan")
    club.ann.send(calling_off(club.id, current_round(club).id, 1))
    expect club.cy.send(Server.history.voters(club.id)).map(it => (it.name, it.thrown_out))
      == [("Cy (you)", 1)]
    skip_to("2027-04-13 00:00")
    expect not is_round_open(club)
  })
}

test "a round that ended empty lends no options to one that a host opens" with scenarios {
  play(() => {
    club = new_club()
    _ = round_of_games(club, until: friday(), repeats: true)
    vote(club, club.cy, "Azul")
    skip_to("2027-03-05 23:00")
    second = current_round(club).id
    club.bo.send(Server.options.suggest(club.id, second, "Go"))
    club.ann.send(stopping(club.id, second, deadline: "2027-03-12 23:00"))
    skip_to("2027-03-12 23:00")
    club.ann.send(Server.rounds.open(club.id, "Which game?", :every_option))
    expect current_round(club).options.map(option => option.name) == ["Catan", "Azul", "Risk"]
  })
}

test "a repeat ends when its group closes" with scenarios {
  play(() => {
    club = new_club()
    _ = round_of_games(club, until: friday(), repeats: true)
    vote(club, club.ann, "Azul")
    for member in [copy club.bo, copy club.cy] { member.send(leaving(club.id)) }
    club.ann.send(leaving(club.id, closes_group: true))
    skip_to("2027-03-05 23:00")
    expect stored_rows("open_rounds").is_empty() and stored_rows("draws").is_empty()
  })
}

test "a repeat's round opens for a host who has had their 100, and uses up nobody's"
    with scenarios {
  set_time_limit(2m)
  play(() => {
    club = new_club()
    _ = round_of_games(club, until: friday(), repeats: true)
    vote(club, club.ann, "Azul")
    skip_to("2027-03-05 22:00")
    for _ in 0..100 { _ = club.ann.send(Server.groups.start("Spam")) }
    counts = stored_rows("starts")
    skip_to("2027-03-05 23:00")
    expect round_summary(club) == "Catan Azul Risk, 0 ballots, due 2027-03-12 23:00"
    expect stored_rows("starts") == counts
  })
}

test "a host can't draw a repeating round early until they've stopped the repeat" with scenarios {
  play(() => {
    club = new_club()
    round_id = round_of_games(club, until: friday(), repeats: true)
    for voter in [copy club.ann, copy club.bo, copy club.cy] { vote(club, voter, "Azul") }
    expect club.ann.send(drawing(club.id, round_id, 3)) fails e
      and e.message.starts_with("A round that repeats is only drawn at its deadline.")
    expect club.bo.send(stopping(club.id, round_id)) fails e
      and e.message == "Only a host can stop a repeat."

    club.ann.send(stopping(club.id, round_id))
    club.ann.send(drawing(club.id, round_id, 3))
    expect latest_outcome(club).drawn_by == "Ann" and not is_round_open(club)
  })
}

test "a repeat keeps its clock time as the clocks change, and stopping it leaves its last round"
    with scenarios {
  play(() => {
    club = new_club()
    _ = round_of_games(
      club,
      until: wall_time("2027-03-07 02:30", "America/New_York"),
      repeats: true,
    )
    for deadline in ["2027-03-07 07:30", "2027-03-14 07:30"] {
      expect round_summary(club) == "Catan Azul Risk, 0 ballots, due {deadline}"
      vote(club, club.cy, "Azul")
      skip_to(deadline)
    }

    skip_to("2027-03-15 12:00")
    third = current_round(club).id
    club.ann.send(stopping(club.id, third, deadline: "2027-03-21 06:30"))
    expect round_summary(club) == "Catan Azul Risk, 0 ballots, due 2027-03-21 06:30"
    vote(club, club.cy, "Azul")
    skip_to("2027-03-21 06:30")
    outcome = latest_outcome(club)
    expect outcome.round.id == third and outcome.drawn_by is none and not is_round_open(club)
  })
}

// ## Through the page

test "someone who is watching sees the draw revealed, and then has the result above the next round"
    with scenarios, test_tabs {
  play(() => {
    club = new_club()
    _ = round_of_games(club, until: friday(), repeats: true, winners_rest: true)
    vote(club, club.cy, "Azul")
    skip_to("2027-03-05 22:59")
    (ann, bo) = (club.ann.open_tab("/groups/{club.id}"), club.bo.open_tab("/groups/{club.id}"))
    wait(time_until("2027-03-05 23:00"))
    expect becomes_true(1s, () => bo.is_visible("Time's up. Drawing…"))
    expect not bo.is_visible("Winner") and bo.texts(css(".option h3")) == ["Catan", "Azul", "Risk"]

    // A vote in the next round doesn't cut the reveal short, or start it again.
    vote(club, club.cy, "Risk")
    wait(3s)
    expect bo.texts(css(".drawn-slip > *")) == ["Azul", "Cy's ballot"]
    expect not ann.is_visible("Next round")
    vote(club, club.cy, "Catan")
    wait(4s)
    for _ in 0..2 {
      expect bo.texts(css("main h1, main h2"))[..2] == ["Azul", "What shall we play?"]
      expect bo.has_text(css(".latest-result"), "Drawn at the deadline on Mar 5, 2027")
      expect bo.texts(css(".option h3")) == ["Catan", "Risk"]
      expect bo.has_text(css(".deadline"), "March 12, 2027 at 11:00 PM")
      expect bo.count(css(".alert")) == 0
      bo.reload()
    }

    bo.click("Azul")
    expect bo.is_visible("Cy's ballot")
  })
}

test "after an empty week the screen says so, above the last result and the next round"
    with scenarios, test_tabs {
  play(() => {
    club = new_club()
    _ = round_of_games(club, until: friday(), repeats: true)
    vote(club, club.cy, "Azul")
    skip_to("2027-03-05 23:00")
    cy = club.cy.open_tab("/groups/{club.id}")
    skip_to("2027-03-12 23:00")
    expect cy.texts(css(".alert")) == [nobody_voted_on("Mar 12")]
    expect cy.texts(css(".latest-result > *"))[1..3] == ["Azul", "You got your choice!"]
    expect cy.has_text(css(".latest-result"), "Mar 5, 2027")
    expect cy.has_text(css(".deadline"), "March 19, 2027")

    club.ann.send(calling_off(club.id, current_round(club).id, 0))
    wait(2s)
    expect cy.texts(css(".alert")) == ["A host called off the round, so nothing was drawn."]
  })
}

test "a round's only option rests for a week, and comes back as it was suggested"
    with scenarios, test_tabs {
  play(() => {
    club = club_with_two_hosts()
    round_id = new_round(club, until: friday(), repeats: true, winners_rest: true)
    club.bo.send(Server.options.suggest(club.id, round_id, "Azul", "Tiles"))
    vote(club, club.cy, "Azul")
    skip_to("2027-03-05 23:00")
    cy = club.cy.open_tab("/groups/{club.id}")
    expect cy.texts(css(".latest-result h2")) == ["Azul"]
    expect cy.is_visible("There's nothing to vote for yet. Suggest the first option.")

    skip_to("2027-03-12 23:00")
    expect cy.texts(css(".alert")) == [nobody_voted_on("Mar 12")]
    expect cy.texts(css(".latest-result h2")) == ["Azul"]
    expect cy.has_text(css(".latest-result"), "Mar 5, 2027")
    expect cy.texts(css(".option h3")) == ["Azul"] and cy.is_visible("Tiles · Suggested by Bo")
    expect round_summary(club) == "Azul, 0 ballots, due 2027-03-19 22:00"
  })
}

test "on a phone, the result is in view without scrolling, even for someone who had scrolled down"
    with scenarios, test_tabs {
  set_time_limit(3m)
  play(() => {
    club = new_club()
    round_id = round_of_games(club, until: friday(), repeats: true)
    longest = "Ticket to Ride: Rails and Sails, with the Great Lakes boards"
    club.cy.send(Server.options.suggest(club.id, round_id, longest))
    vote(club, club.bo, longest)
    skip_to("2027-03-05 22:59")
    bo = club.bo.open_tab("/groups/{club.id}")
    bo.resize(360, 640)
    bo.focus("Suggest")
    expect bo.bounding_box(css("h1")).y < 0.0
    wait(time_until("2027-03-05 23:00") + 8s)
    result = bo.bounding_box(css(".latest-result"))
    expect result.y > 0.0 and result.y + result.height < bo.bounding_box(css("nav")).y
    expect result.y < bo.bounding_box(css("h1")).y and not bo.overflows_horizontally(css("html"))
  })
}

// ## A repeat that ends

test "the third empty round's notice says that the repeat has ended, unless a host had stopped it"
    with scenarios, test_tabs {
  is_stopped = each(false, true)
  play(() => {
    club = new_club()
    _ = round_of_games(club, until: friday(), repeats: true)
    watcher = club.bo.open_tab("/groups/{club.id}")
    for (deadline, day) in [("2027-03-05 23:00", "Mar 5"), ("2027-03-12 23:00", "Mar 12")] {
      skip_to(deadline)
      expect watcher.texts(css(".alert")) == [nobody_voted_on(day)]
    }

    skip_to("2027-03-15 12:00")
    if is_stopped {
      club.ann.send(stopping(club.id, current_round(club).id, deadline: "2027-03-19 22:00"))
    }

    skip_to("2027-03-19 22:00")
    plain = nobody_voted_on("Mar 19")
    notice = if is_stopped { copy plain } else { Text("{plain} {repeat_has_ended}") }
    expect watcher.texts(css(".alert")) == [notice]
    kill()
    start([])
    cy = club.cy.open_tab("/groups/{club.id}")
    expect cy.texts(css(".alert")) == [notice]

    _ = round_of_games(club, until: wall_time("2027-03-26 18:00"))
    wait(2s)
    expect cy.texts(css(".alert")) == [plain]
  })
}
