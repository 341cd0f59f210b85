// How odds are worded and colored.

// Rounds to a whole number, but never calls something certain or impossible if it isn't.
pub fn percent(ballots: Int, total: Int) -> Int {
  require 0 <= ballots <= total
  claim (result == 0) == (ballots == 0)
  claim (result == 100) == (ballots == total and total > 0)
  claim 0 <= result <= 100

  // It's the nearest whole number, except within 1% of either end.
  claim if total <= 100 * ballots <= 99 * total {
    2 * (result * total - 100 * ballots).abs() <= total
  }

  claim (result * total - 100 * ballots).abs() <= total

  if ballots == 0 { return 0 }
  if ballots == total { return 100 }
  ((200 * ballots + total) / (2 * total)).clamp(1, 99)
}

// The number of an option's color in style.css, from its place in its round.
pub fn color(position: Int) -> Int { position % 8 }

expect [percent(1, 3), percent(2, 3), percent(1, 8), percent(0, 0)] == [33, 67, 13, 0]
expect [percent(1, 1000), percent(999, 1000)] == [1, 99]
