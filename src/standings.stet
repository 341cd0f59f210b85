// Sorts a group's draws into each voter's and each option's chances, oldest first.
import unicode
import ../share/fairness { Chance }
import ./round { Draw }

pub fn chance_of(drawn: Draw, option: Str) -> Chance {
  Chance {
    ballots: drawn.round.ballots_for(option),
    total: drawn.round.ballots.size,
    has_won: option == drawn.winner(),
  }
}

// A voter wins if their option does, whoever's ballot was drawn.
pub fn by_voter(draws: [Draw]) -> Map<Text, List<Chance>> {
  var chances = Map<Text, List<Chance>>()
  for drawn in draws {
    for voter, choice in drawn.round.ballots {
      chances.get_or_insert(voter, []).push(chance_of(drawn, choice))
    }
  }

  chances
}

// An option goes by the spelling that it was first suggested with.
pub fn by_option(draws: [Draw]) -> Map<Text, List<Chance>> {
  var chances = Map<Text, List<Chance>>(), spellings = Map<Text, Text>()
  for drawn in draws {
    for name, _ in drawn.round.options {
      spelling = spellings.get_or_insert(unicode.name_key(name), name)
      chances.get_or_insert(spelling, []).push(chance_of(drawn, name))
    }
  }

  chances
}
