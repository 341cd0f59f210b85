// Compares how often something won with how often the odds said it should have.

// How one round went for a voter or an option: the ballots on its side, out of all those in the
// hat.
pub data Chance { ballots: Int, total: Int, has_won: Bool }
  where 0 <= ballots <= total and total > 0

// Luck alone gives from `fewest_usual` to `most_usual` wins, at least nine times in ten.
pub data Score {
  rounds: Int = 0,
  wins: Int = 0,
  expected: F64 = 0.0,
  fewest_usual: Int = 0,
  most_usual: Int = 0,
}

// The share of outcomes, at each end, that counts as unusual.
const unusual_share = 0.05

// Returns the score before any of the rounds, and then after each one.
pub fn running_scores(chances: [Chance]) -> List<Score> {
  claim result.size == chances.size + 1
  claim result[chances.size].wins == chances.count(chance => chance.has_won)

  var scores: List<Score> = [Score {}], current = Score {}
  var likelihoods: List<F64> = [1.0]  // by number of wins
  for chance in chances {
    probability = F64(chance.ballots) / F64(chance.total)
    add_round(edit likelihoods, probability)
    current.rounds += 1
    if chance.has_won { current.wins += 1 }
    current.expected += probability
    current.fewest_usual = unusual_count(likelihoods)
    current.most_usual = current.rounds - unusual_count(likelihoods.reversed())
    scores.push(current)
  }

  scores
}

pub fn final_score(chances: [Chance]) -> Score { running_scores(chances)[chances.size] }

// A number of wins is reached by losing this round with that many, or winning it with one fewer.
fn add_round(edit likelihoods: List<F64>, probability: F64) {
  likelihoods.push(0.0)
  for wins in reverse 1..likelihoods.size {
    likelihoods[wins] =
      likelihoods[wins] * (1.0 - probability) + likelihoods[wins - 1] * probability
  }

  likelihoods[0] *= 1.0 - probability
}

// How many outcomes at the start of the list are unusual, even when they're taken together.
fn unusual_count(likelihoods: [F64]) -> Int {
  var sum = 0.0
  for position, likelihood in likelihoods {
    sum += likelihood
    if sum > unusual_share { return position }
  }

  panic("the likelihoods add up to 1")
}

pub type Luck = unlucky | ordinary | lucky

pub fn Score.luck(self) -> Luck {
  if @wins < @fewest_usual { :unlucky } else if @wins > @most_usual { :lucky } else { :ordinary }
}

pub fn Score.rounded_expected(self) -> F64 { (@expected * 10.0).round() / 10.0 }

// This starts from the rounded figure, so that the numbers on the screen add up.
pub fn Score.difference(self) -> F64 { F64(@wins) - @rounded_expected() }
