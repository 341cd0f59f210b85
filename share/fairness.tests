fn ten_coin_tosses(wins: Int) -> Score {
  final_score(List.filled_by(10, i => Chance { ballots: 1, total: 2, has_won: i < wins }))
}

expect final_score([]) == Score {} and final_score([]).luck() is :ordinary

test "each round adds its own odds to what's expected" {
  scores = running_scores([
    Chance { ballots: 1, total: 4, has_won: true },
    Chance { ballots: 1, total: 2, has_won: false },
    Chance { ballots: 3, total: 3, has_won: true },
  ])
  expect scores.map(it => (it.wins, it.expected)) == [(0, 0.0), (1, 0.25), (1, 0.75), (2, 1.75)]
  expect (scores[3].fewest_usual, scores[3].most_usual) == (1, 3)
}

// Of the 1,024 outcomes, 11 have at most one win, which is under 5%, and 56 have at most two.
test "from 2 to 8 wins in ten even rounds is ordinary luck" {
  expect ten_coin_tosses(each(0, 1)).luck() is :unlucky
  expect ten_coin_tosses(each(2..9)).luck() is :ordinary
  expect ten_coin_tosses(each(9, 10)).luck() is :lucky
}

test "a win at 1 in 4 is shown as 0.3 expected and 0.7 of luck, which add up" {
  score = final_score([Chance { ballots: 1, total: 4, has_won: true }])
  expect score.rounded_expected().to_fixed(2) == "0.30" and score.difference().to_fixed(2) == "0.70"
}
