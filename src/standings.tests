import ../share/fairness { final_score }
import ./round { Suggestion, round_with }

fn wins_and_rounds(chances: Map<Text, List<Chance>>) -> List<Text> {
  chances.map((name, own) => "{name} {final_score(own).wins}/{own.size}")
}

test "someone wins by another's ballot, and a round that they miss doesn't count" {
  draws = [
    round_with([("ann", "Catan"), ("bo", "Azul"), ("cy", "Catan")]).draw(2, "ann", Moment.epoch()),
    round_with([("ann", "Catan"), ("bo", "Azul")]).draw(1, "ann", Moment.epoch()),
  ]
  expect wins_and_rounds(by_voter(draws)) == ["ann 1/2", "bo 1/2", "cy 1/1"]
  expect wins_and_rounds(by_option(draws)) == ["Catan 1/2", "Azul 1/2", "Risk 0/2"]
}

test "an option is the same one when it's typed differently in a later round" {
  var later = round_with([])
  later.withdraw("Azul")
  later.suggest("AZUL", Suggestion { suggested_by: "bo", note: "" })
  later.cast("bo", "AZUL")
  draws = [round_with([("bo", "Azul")]), later].map(round => round.draw(0, "ann", Moment.epoch()))
  expect wins_and_rounds(by_option(draws)) == ["Catan 0/2", "Azul 2/2", "Risk 0/2"]
}

type Person = ann | bo | cy | di | ed | flo | gus

table Game | title: Str {
  catan    | "Catan"
  azul     | "Azul"
  risk     | "Risk"
}

test "if every ticket comes up once, everyone wins just as often as the odds say" (
  votes: List<(Person, Game)>,
) {
  round = round_with(votes.map(((person, game)) => (Text(person.name), Text(game.title))))
  draws = List.filled_by(round.ballots.size, ticket => round.draw(ticket, "ann", Moment.epoch()))
  expect by_voter(draws).size == round.ballots.size
  for chances in by_voter(draws).values() + by_option(draws).values() {
    score = final_score(chances)
    expect (F64(score.wins) - score.expected).abs() < 0.000001
  }
}
