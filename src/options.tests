import random
import test_tabs { css }
import server/scenarios { becomes_true }
import ./main { play }
import ./round { Round }
import ./scenes { current_round, new_club, new_round, round_of_games }

test "a member suggests an option, everyone sees it, and they withdraw it"
    with scenarios, test_tabs {
  play(() => {
    club = new_club()
    _ = round_of_games(club)
    (bo, cy) = (club.bo.open_tab("/groups/{club.id}"), club.cy.open_tab("/groups/{club.id}"))
    bo.type("Suggest an option", "azul")
    bo.click("Suggest")
    expect bo.is_visible("“Azul” has already been suggested.")

    bo.type("Suggest an option", " Go ")
    bo.type("Note (optional)", "Two players")
    bo.click("Suggest")
    expect bo.value("Suggest an option") == ""
    expect becomes_true(2s, () => cy.texts(css(".option h3")) == ["Catan", "Azul", "Risk", "Go"])
    expect cy.is_visible("Two players · Suggested by Bo") and not cy.is_visible("Withdraw Go")

    bo.click("Withdraw Go")
    expect bo.texts(css(".option h3")) == ["Catan", "Azul", "Risk"]
  })
}

test "only a host can withdraw someone else's option" with scenarios {
  play(() => {
    club = new_club()
    round_id = new_round(club)
    club.bo.send(Server.options.suggest(club.id, round_id, "Go"))
    withdrawal = Server.options.withdraw(club.id, round_id, "Go")
    expect club.cy.send(withdrawal) fails e and e.kind is :forbidden
    club.ann.send(withdrawal)
    expect current_round(club).options.is_empty()
  })
}

test "an option isn't new for having other white space between its words" with scenarios {
  play(() => {
    club = new_club()
    round_id = new_round(club)
    club.ann.send(Server.options.suggest(club.id, round_id, "Ticket to Ride"))
    for gap in ["  ", "\t", "\u{a0}"] {
      expect club.bo.send(Server.options.suggest(club.id, round_id, "Ticket{gap}to Ride")) fails e
        and e.message == "“Ticket to Ride” has already been suggested."
    }

    club.bo.send(Server.options.suggest(club.id, round_id, "Lost   Cities"))
    club.bo.send(Server.options.suggest(club.id, round_id, "LostCities"))
    expect current_round(club).options.map(option => option.name)
      == ["Ticket to Ride", "Lost Cities", "LostCities"]
  })
}

// Each of Unicode's White_Space characters.
const spaces: List<Text> = [
  "\t", "\n", "\u{b}", "\u{c}", "\r", " ", "\u{85}", "\u{a0}", "\u{1680}", "\u{2000}", "\u{2001}",
  "\u{2002}", "\u{2003}", "\u{2004}", "\u{2005}", "\u{2006}", "\u{2007}", "\u{2008}", "\u{2009}",
  "\u{200a}", "\u{2028}", "\u{2029}", "\u{202f}", "\u{205f}", "\u{3000}",
]

// "Ticket to Ride", with any white space between its words, and sometimes around them.
fn typed_somehow(edit rng: random.Rng) -> Text {
  gaps = [0, 1, 1, 0].map(fewest => {
    List.filled_by(fewest + rng.below(3), _ => spaces[rng.below(spaces.size)]).join("")
  })

  "{gaps[0]}Ticket{gaps[1]}to{gaps[2]}Ride{gaps[3]}"
}

test "however a name is spaced, it's saved once, with single spaces" (seed: u32) with scenarios {
  set_time_limit(2m)
  play(() => {
    club = new_club()
    round_id = new_round(club)
    var rng = random.new(seed)
    for attempt in 0..10 {
      reply = club.bo.post_call(Server.options.suggest(club.id, round_id, typed_somehow(edit rng)))
      expect reply.status() == if attempt == 0 { 200 } else { 400 }
      expect current_round(club).options.map(option => option.name) == ["Ticket to Ride"]
    }
  })
}

test "a name that an earlier build saved with odd spacing stays, and can't be suggested again" (
  seed: u32,
) {
  var rng = random.new(seed), saved = Round { id: "round", question: "Which game?" }
  (old_name, suggestion) = (typed_somehow(edit rng), Suggestion { suggested_by: "ann", note: "" })
  saved.options[old_name] = suggestion
  expect saved.suggest("Ticket to Ride", suggestion) fails e and e.message.contains("already been")
  saved.suggest("Azul", suggestion)
  expect saved.options.keys() == [old_name, "Azul"]
}
