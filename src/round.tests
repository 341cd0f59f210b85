// A round whose options are Catan, Azul and Risk. Each ballot is a voter and their choice.
pub fn round_with(ballots: [(Text, Text)]) -> Round {
  var round = Round { id: "round", question: "What shall we play?" }
  for name in ["Catan", "Azul", "Risk"] { round.suggest(name, anns_suggestion) }
  for (voter, option) in ballots { round.cast(voter, option) }
  round
}

const anns_suggestion = Suggestion { suggested_by: "ann", note: "" }

// What each ticket would draw.
fn every_draw(round: Round) -> List<Draw> {
  List.filled_by(round.ballots.size, ticket => round.draw(ticket, "ann", Moment.epoch()))
}

test "a minority of one wins on one ticket, and an option without ballots on none" {
  draws = every_draw(round_with([("ann", "Catan"), ("bo", "Azul"), ("cy", "Catan")]))
  expect draws.map(draw => draw.drawn_voter) == ["ann", "bo", "cy"]
  expect draws.map(draw => draw.winner()) == ["Catan", "Azul", "Catan"]
}

test "a ballot that's moved counts once, and one that's taken back doesn't count" {
  var round = round_with([("ann", "Catan"), ("bo", "Azul"), ("ann", "Risk")])
  round.take_back("bo")
  expect every_draw(round).map(draw => draw.winner()) == ["Risk"]
}

test "an option can't be suggested twice, however it's typed" {
  var round = round_with([])
  expect round.suggest(each("Catan", "CATAN", " catan "), anns_suggestion) fails e
    and e.message == "“Catan” has already been suggested."
}

test "a round has room for 30 options" {
  var round = round_with([])
  for number in 4..=30 { round.suggest("Game {number}", anns_suggestion) }
  expect round.suggest("Game 31", anns_suggestion) fails e and e.message.contains("room for 30")
}

test "only an option without ballots can be withdrawn, and then it takes none" {
  var round = round_with([("bo", "Azul")])
  expect round.withdraw("Azul") fails e and e.message.contains("has to stay")
  round.withdraw("Catan")
  expect round.options.keys() == ["Azul", "Risk"]
  expect round.cast("bo", "Catan") fails e and e.message.contains("has been withdrawn")
}
