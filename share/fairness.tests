import random

fn ten_coin_tosses(wins: Int) -> Score {
  final_score(List.filled_by(10, i => Chance { ballots: 1, total: 2, has_won: i < wins }))
}

expect final_score([]) == Score {} and final_score([]).verdict() is :ordinary

test "each round adds its own odds to what's expected" {
  scores = running_scores([
    Chance { ballots: 1, total: 4, has_won: true },
    Chance { ballots: 1, total: 2, has_won: false },
    Chance { ballots: 3, total: 3, has_won: true },
  ])
  expect scores.map(it => (it.wins, it.expected)) == [(0, 0.0), (1, 0.25), (1, 0.75), (2, 1.75)]
  expect (scores[3].fewest_usual, scores[3].most_usual) == (1, 3)
}

// Of the 1,024 outcomes, 11 have at most one win, which is under 5%, and 56 have at most two.
test "from 2 to 8 wins in ten even rounds is ordinary luck" {
  expect ten_coin_tosses(each(0, 1)).verdict() is :unlucky
  expect ten_coin_tosses(each(2..9)).verdict() is :ordinary
  expect ten_coin_tosses(each(9, 10)).verdict() is :lucky
}

test "a win at 1 in 4 is shown as 0.3 expected and 0.7 of luck, which add up" {
  score = final_score([Chance { ballots: 1, total: 4, has_won: true }])
  expect score.rounded_expected().to_fixed(2) == "0.30" and score.luck().to_fixed(2) == "0.70"
}

// ## The edge of luck

// The verdicts on winning all of these rounds, and on being on the other side in each.
fn verdicts(odds: [(Int, Int)]) -> (Verdict, Verdict) {
  winner = odds.map(((ballots, total)) => Chance { ballots, total, has_won: true })
  loser = odds.map(((ballots, total)) => Chance { ballots: total - ballots, total, has_won: false })
  (final_score(winner).verdict(), final_score(loser).verdict())
}

test "exactly one time in twenty is unusual, for the winner and the losers alike" {
  scale = each(1..=10)
  expect verdicts([(scale, 20 * scale)]) is (:lucky, :unlucky)
  expect verdicts([(1, 4), (scale, 5 * scale)]) is (:lucky, :unlucky)
  expect verdicts([(scale, scale), (1, 2), (1, 10), (3, 3)]) is (:lucky, :unlucky)
}

// 1/2 × 2/3 × … × 19/20 is 1/20. With 100 times the ballots, there are some 10^56 ways to draw.
test "so is exactly one in twenty that takes many rounds to reach" {
  scale = each(1, 100)
  expect verdicts(List.filled_by(19, i => (scale * (i + 1), scale * (i + 2)))) is (:lucky, :unlucky)
}

test "anything likelier than one in twenty is ordinary, however slightly" {
  ballots = each(1, 1_000, 1_000_000_000, 100_000_000_000_000_000)
  expect verdicts([(ballots, 20 * ballots - 1)]) is (:ordinary, :ordinary)
  expect verdicts([(ballots, 20 * ballots + 1)]) is (:lucky, :unlucky)
}

// ## Against a slow model

// Tries every run of wins and losses, and counts the tickets that give one whose wins are wanted.
fn tickets_for(chances: [Chance], is_wanted: fn(Int) -> Bool) -> Int {
  var count = 0
  for run in 0..1 << chances.size {
    var tickets = 1, wins = 0
    for i, chance in chances {
      has_won = (run >> i) % 2 == 1
      tickets *= if has_won { chance.ballots } else { chance.total - chance.ballots }
      if has_won { wins += 1 }
    }

    if is_wanted(wins) { count += tickets }
  }

  count
}

fn model_verdict(chances: [Chance], wins: Int) -> Verdict {
  all = tickets_for(chances, _ => true)
  if 20 * tickets_for(chances, other => other <= wins) <= all { return :unlucky }
  if 20 * tickets_for(chances, other => other >= wins) <= all { return :lucky }
  :ordinary
}

fn check_against_model(chances: [Chance], score: Score) {
  wins = chances.count(chance => chance.has_won)
  expect score.rounds == chances.size and score.wins == wins
  expect score.verdict() == model_verdict(chances, wins)
  var weighted_wins = 0
  for other in 0..=chances.size {
    is_usual = score.fewest_usual <= other <= score.most_usual
    expect is_usual == (model_verdict(chances, other) is :ordinary)
    weighted_wins += other * tickets_for(chances, count => count == other)
  }

  tickets = tickets_for(chances, _ => true)
  expect (score.expected - F64(weighted_wins) / F64(tickets)).abs() < 1e-12
  check_written(score, weighted_wins, tickets)
}

// The odds add up to exactly `parts` out of `whole`.
fn check_written(score: Score, parts: Int, whole: Int) {
  (below, rest) = (10 * parts / whole, 10 * parts % whole)
  tenths = if 2 * rest >= whole { below + 1 } else { below }
  expect score.rounded_expected().to_fixed(3) == (F64(tenths) / 10.0).to_fixed(3)
  expect (score.luck() * 10.0).round() == F64(10 * score.wins - tenths)
}

test "every two rounds of up to 20 ballots are scored as the model says" {
  set_time_limit(2m)
  var all = List<Chance>()
  for total in 1..=20 {
    for ballots in 0..=total { all.push(Chance { ballots, total, has_won: ballots > 0 }) }
  }

  for first in all {
    for second in all {
      check_against_model([first, second], final_score([first, second]))
    }
  }
}

// These sizes of hat often land on exactly one in twenty.
table HatSize | total: Int {
  two         | 2
  three       | 3
  four        | 4
  five        | 5
  ten         | 10
  twenty      | 20
}

type ShortHistory = List<(HatSize, u8, u8)> where it.size <= 8

test "a longer history is scored as the model says, after each round" (rounds: ShortHistory) {
  chances = rounds.map(((hat, share, ticket)) => {
    ballots = Int(share) % (hat.total + 1)
    Chance { ballots, total: hat.total, has_won: Int(ticket) % hat.total < ballots }
  })

  for done, score in running_scores(chances) { check_against_model(chances[..done], score) }
}

// ## Rounding

// Each hat's size divides 60, so about one sum in six is exactly halfway between two tenths.
test "the odds are summed exactly, and give the same score in any order" (seed: u32) {
  var rng = random.new(seed), chances = List<Chance>()
  for _ in 0..1 + rng.below(60) {
    total = [1, 2, 3, 4, 5, 6, 10, 12, 15, 20, 30, 60][rng.below(12)]
    ballots = rng.below(total + 1)
    chances.push(Chance { ballots, total, has_won: rng.below(total) < ballots })
  }

  for done, score in running_scores(chances) {
    check_written(score, chances[..done].sum(chance => 60 * chance.ballots / chance.total), 60)
  }

  in_order = running_scores(chances)[chances.size]
  rng.shuffle(edit chances)
  expect final_score(chances) == in_order
}

test "a half goes up, and anything less goes down, however slightly" {
  ballots = each(1, 1_000, 1_000_000_000, 100_000_000_000_000_000)
  (extra, written) = each((-1, 0.1), (0, 0.1), (1, 0.0))
  chance = Chance { ballots, total: 20 * ballots + extra, has_won: false }
  expect final_score([chance]).rounded_expected() == written
}

// The odds in each size of hat add up to one win. Their common denominator has 51 digits.
test "a half is still exact after hats of every size up to 120" {
  var chances: List<Chance> = [Chance { ballots: 1, total: 4, has_won: false }]
  for total in 1..=120 { chances.push(Chance { ballots: 1, total, has_won: true }) }
  for total in 1..=120 {
    chances.push(Chance { ballots: total - 1, total, has_won: false })
  }

  check_written(final_score(chances), 481, 4)
}
