// Compares how often something won with how often the odds said it should have.
import big { Integer }

// How one round went for a voter or an option: the ballots on its side, out of all those in the
// hat.
pub data Chance { ballots: Int, total: Int, has_won: Bool }
  where 0 <= ballots <= total and total > 0

// Luck alone gives from `fewest_usual` to `most_usual` wins, at least nine times in ten.
pub data Score {
  rounds: Int = 0,
  wins: Int = 0,
  expected: F64 = 0.0,       // for drawing and sorting, since a float can't settle a half
  expected_tenths: Int = 0,  // for writing
  fewest_usual: Int = 0,
  most_usual: Int = 0,
}

// An outcome is unusual if chance does that well, or that badly, at most one time in this many.
const rarity = 20

// Rounding moves a likelihood by far less than this, even over 100,000 rounds.
const rounding_margin = 1e-9

// Returns the score before any of the rounds, and then after each one.
pub fn running_scores(chances: [Chance]) -> List<Score> {
  claim result.size == chances.size + 1
  claim result[chances.size].rounds == chances.size
  claim result[chances.size].wins == chances.count(chance => chance.has_won)

  var scores: List<Score> = [Score {}], outlook = Outlook {}
  for position, chance in chances {
    outlook.add(chance)
    scores.push(outlook.score(chances[..position + 1]))
  }

  scores
}

pub fn final_score(chances: [Chance]) -> Score {
  claim result.rounds == chances.size and result.wins == chances.count(chance => chance.has_won)

  var outlook = Outlook {}
  for chance in chances { outlook.add(chance) }
  outlook.score(chances)
}

// What the odds say of the rounds that have been added.
data Outlook {
  likelihoods: List<F64> = [1.0],  // by number of wins
  expected: Fraction = Fraction { parts: Integer.from_int(0), whole: Integer.from_int(1) },
}

fn Outlook.add(edit self, chance: Chance) {
  add_round(edit @likelihoods, F64(chance.ballots) / F64(chance.total))
  @expected.add(chance)
}

// `chances` are the rounds that have been added.
fn Outlook.score(self, chances: [Chance]) -> Score {
  Score {
    rounds: chances.size,
    wins: chances.count(chance => chance.has_won),
    expected: @expected.to_float(),
    expected_tenths: @expected.to_tenths(),
    fewest_usual: unusual_count(@likelihoods, wins => is_unusually_few(chances, wins)),
    most_usual: chances.size - unusual_count(
      @likelihoods.reversed(),
      losses => is_unusually_few(chances.map(other_side), losses),
    ),
  }
}

// An exact sum of odds. Floats would give a sum that depends on the order of the rounds.
data Fraction { parts: Integer, whole: Integer }

// `whole` only grows for a new size of hat.
fn Fraction.add(edit self, chance: Chance) {
  split = @whole.div_rem_floor(Integer.from_int(chance.total)) else panic("a hat has ballots")
  if split.remainder.is_zero() {
    @parts = @parts.add(split.quotient.mul_int(chance.ballots))
  } else {
    @parts = @parts.mul_int(chance.total).add(@whole.mul_int(chance.ballots))
    @whole = @whole.mul_int(chance.total)
  }
}

fn Fraction.to_float(self) -> F64 {
  @parts.divide_to_float(@whole) else panic("it's at most the number of rounds")
}

fn Fraction.to_tenths(self) -> Int {
  @parts.mul_int(10).div_rounded(@whole, :half_up)?.to_int()
    else panic("it's at most the number of rounds")
}

// A number of wins is reached by losing this round with that many, or winning it with one fewer.
fn add_round(edit likelihoods: List<F64>, probability: F64) {
  likelihoods.push(0.0)
  for wins in reverse 1..likelihoods.size {
    likelihoods[wins] =
      likelihoods[wins] * (1.0 - probability) + likelihoods[wins - 1] * probability
  }

  likelihoods[0] *= 1.0 - probability
}

// How many outcomes at the start of the list are unusual, even when they're taken together.
// Where that's too close for floats to tell, `is_unusual` is asked about the outcome's position.
fn unusual_count(likelihoods: [F64], is_unusual: fn(Int) -> Bool) -> Int {
  var sum = 0.0
  for position, likelihood in likelihoods {
    sum += likelihood
    excess = sum - 1.0 / F64(rarity)
    is_usual = if excess.abs() < rounding_margin { not is_unusual(position) } else { excess > 0.0 }
    if is_usual { return position }
  }

  panic("the likelihoods add up to 1")
}

// Counts the ways that the draws could have gone, in whole numbers. That's exact, but it's slow.
fn is_unusually_few(chances: [Chance], wins: Int) -> Bool {
  var ways: List<Integer> = [Integer.from_int(1)]  // by number of wins that weren't certain
  var all_ways = Integer.from_int(1)
  for chance in chances.filter(it => 0 < it.ballots < it.total) {
    against = chance.total - chance.ballots
    ways.push(Integer.from_int(0))
    for count in reverse 1..ways.size {
      ways[count] = ways[count].mul_int(against).add(ways[count - 1].mul_int(chance.ballots))
    }

    ways[0] = ways[0].mul_int(against)
    all_ways = all_ways.mul_int(chance.total)
  }

  certain_wins = chances.count(it => it.ballots == it.total)
  var ways_as_bad = Integer.from_int(0)
  for count, own_ways in ways {
    if certain_wins + count <= wins { ways_as_bad = ways_as_bad.add(own_ways) }
  }

  ways_as_bad.mul_int(rarity).compare(all_ways) <= 0
}

fn other_side(chance: Chance) -> Chance {
  Chance {
    ballots: chance.total - chance.ballots,
    total: chance.total,
    has_won: not chance.has_won,
  }
}

pub type Verdict = unlucky | ordinary | lucky

pub fn Score.verdict(self) -> Verdict {
  if @wins < @fewest_usual { :unlucky } else if @wins > @most_usual { :lucky } else { :ordinary }
}

pub fn Score.rounded_expected(self) -> F64 { F64(@expected_tenths) / 10.0 }

// The wins less what the odds said. It starts from the rounded figure, so that the numbers on the
// screen add up.
pub fn Score.luck(self) -> F64 { F64(10 * @wins - @expected_tenths) / 10.0 }
