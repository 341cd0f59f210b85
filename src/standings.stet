// Sorts a group's draws into each voter's and each option's chances, oldest first.
import unicode
import ../share/fairness { Chance }
import ./round { Draw }
import ./state { ThrownOut }

pub fn chance_of(drawn: Draw, option: Str) -> Chance {
  spec hat = drawn.round.ballots
  claim result.ballots == hat.values().count(choice => choice == option)
    and result.total == hat.size
  claim result.has_won == (hat.get(drawn.drawn_voter) == option)

  Chance {
    ballots: drawn.round.ballots_for(option),
    total: drawn.round.ballots.size,
    has_won: option == drawn.winner(),
  }
}

// A voter wins if their option does, whoever's ballot was drawn.
pub fn by_voter(draws: [Draw]) -> Map<Text, List<Chance>> {
  // Everyone has one chance for each round that they voted in, and none for any other.
  claim every voter: Text {
    (result.get(voter) else [])
      == draws.filter_map(drawn => chance_of(drawn, try drawn.round.ballots.get(voter)))
  }

  var chances = Map<Text, List<Chance>>()
  for drawn in draws {
    for voter, choice in drawn.round.ballots {
      chances.get_or_insert(voter, []).push(chance_of(drawn, choice))
    }
  }

  chances
}

pub fn thrown_out_by_voter(entries: [ThrownOut]) -> Map<Text, Int> {
  claim every voter: Text {
    (result.get(voter) else 0) == entries.count(entry => entry.voter == voter)
  }

  var counts = Map<Text, Int>()
  for entry in entries { counts.get_or_insert(entry.voter, 0) += 1 }
  counts
}

// An option goes by the spelling that it was first suggested with.
pub fn by_option(draws: [Draw]) -> Map<Text, List<Chance>> {
  // Each option has one chance for each time that it was offered, however it was typed.
  claim every name, own in result { own == offers(draws, unicode.name_key(name)) }
  claim every key: Text {
    if offers(draws, key).size > 0 {
      any name, _ in result { unicode.name_key(name) == key }
    }
  }

  var chances = Map<Text, List<Chance>>(), spellings = Map<Text, Text>()
  for done, drawn in draws {
    invariant are_paired(chances, spellings)
    invariant every key: Text { filed(chances, spellings, key) == offers(draws[..done], key) }

    names = drawn.round.options.keys()
    for at, name in names {
      invariant are_paired(chances, spellings)
      invariant every key: Text {
        filed(chances, spellings, key)
          == offers(draws[..done], key) + offers_in(drawn, names[..at], key)
      }

      spelling = spellings.get_or_insert(unicode.name_key(name), name)
      chances.get_or_insert(spelling, []).push(chance_of(drawn, name))
    }
  }

  chances
}

// The chances of the option whose name has this `unicode.name_key`.
spec fn offers(draws: [Draw], key: Text) -> [Chance] {
  draws.flat_map(drawn => offers_in(drawn, drawn.round.options.keys(), key))
}

spec fn offers_in(drawn: Draw, names: [Text], key: Text) -> [Chance] {
  names.filter(name => unicode.name_key(name) == key).map(name => chance_of(drawn, name))
}

// Each key has one spelling, and just those spellings have chances.
spec fn are_paired(chances: Map<Text, List<Chance>>, spellings: Map<Text, Text>) -> Bool {
  (every key, name in spellings { unicode.name_key(name) == key and chances.has(name) })
    and (every name, _ in chances { spellings.get(unicode.name_key(name)) == name })
}

spec fn filed(chances: Map<Text, List<Chance>>, spellings: Map<Text, Text>, key: Text) -> [Chance] {
  name = spellings.get(key) else return []
  chances.get(name) else []
}
