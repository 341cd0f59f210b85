import ./round { round_with }
import ./schedule { friday, utc }

const cys_azul = Resting {
  name: "Azul",
  suggestion: Suggestion { suggested_by: "cy", note: "Tiles" },
}

const bos = Suggestion { suggested_by: "bo", note: "" }

// A round that's due on the first Friday, with Catan and Risk, while Cy's Azul rests.
fn while_azul_rests() -> Round {
  repeat = Repeat { first: friday(), winners_rest: true, resting: cys_azul }
  var round = Round { ..round_with([]), deadline: Deadline { at: utc("2027-03-05 23:00"), repeat } }
  round.withdraw("Azul")
  round
}

// What follows a round that ends on time.
fn after(round: Round, winner: Text?) -> Round {
  deadline = round.deadline else panic("it has no deadline")
  next_round(round, winner, "next", deadline.at + 5ms) else panic("the repeat has ended")
}

test "a winner returns after one round, even an empty one, with its note and suggester" {
  (winner, expected) = each<(Text?, Text)>(("Risk", "Catan Azul"), (none, "Catan Risk Azul"))
  next = after(while_azul_rests(), winner)
  expect next.options.keys().join(" ") == expected
  expect next.options.get("Azul") == cys_azul.suggestion
}

test "a winner doesn't return beside a twin, or if its twin has just won" {
  twin = Text(each("Azul", "azul", "AZUL"))
  var round = while_azul_rests()
  round.suggest(twin, bos)
  beside = after(round, "Risk")
  expect beside.options.keys() == ["Catan", twin] and beside.options.get(twin) == bos
  expect after(beside, none).options.keys() == ["Catan", twin, "Risk"]

  rested_again = after(round, twin)
  expect rested_again.options.keys() == ["Catan", "Risk"]
  expect after(rested_again, none).options.get(twin) == bos
}

test "a winner that an earlier build saved with odd spacing doesn't return beside its twin" {
  var round = while_azul_rests()
  for name in ["Lost Cities", "Lost  Cities"] { round.options[name] = bos }
  expect after(after(round, "Lost  Cities"), none).options.keys()
    == ["Catan", "Risk", "Lost Cities", "Azul"]
}

test "a winner returns as a 30th option, but never as a 31st" {
  var round = while_azul_rests()
  for number in 3..=30 { round.suggest("Game {number}", bos) }
  expect after(round, "Risk").options.has("Azul")

  var full = after(round, none)
  expect full.options.size == 30 and not full.options.has("Azul")
  full.withdraw("Risk")
  expect not after(full, none).options.has("Azul")
}

test "only three empty rounds in a row end a repeat" {
  twice_empty = after(after(while_azul_rests(), none), none)
  expect next_round(twice_empty, none, "next", utc("2027-03-19 22:00")) is none
  expect after(after(after(twice_empty, "Risk"), none), none).repeats()
}

test "the next deadline is the first usual one that's at least 24 hours away" {
  (deadline, lateness, expected) = each(
    ("2027-03-05 23:00", 0s, "2027-03-12 23:00"),
    ("2027-03-11 23:00", 5ms, "2027-03-12 23:00"),
    ("2027-03-11 23:01", 0s, "2027-03-19 22:00"),
    ("2027-03-11 22:00", 1h, "2027-03-12 23:00"),
    ("2027-03-11 22:00", 1h + 1ms, "2027-03-19 22:00"),
    ("2027-03-05 23:00", 24h * 365, "2028-03-10 23:00"),
  )
  var round = while_azul_rests()
  if edit round.deadline is some(postponed) { postponed.at = utc(deadline) }
  expect next_round(round, "Risk", "next", utc(deadline) + lateness)?.deadline?.at == utc(expected)
}
