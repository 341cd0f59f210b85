// A round, and the drawing of one. These are plain values, which know nothing of the tables or of
// who is asking.
import calls
import unicode
import server/store
import ./schedule { SavedSchedule, Schedule }

pub const max_options = 30

pub type Question = Text
  where not it.is_blank() and it.char_count() <= 100, "Ask a question of up to 100 characters."

pub type OptionName = Text
  where not it.is_blank() and it.char_count() <= 60, "Name the option, in up to 60 characters."

pub type Note = Text where it.char_count() <= 140, "Keep the note to 140 characters."

pub data Suggestion { suggested_by: Text, note: Note }

// A winner that's sitting out a round.
pub data Resting { name: Text, suggestion: Suggestion }

// What a round that repeats every week hands on to the next.
pub data Repeat {
  saved_schedule: SavedSchedule,  // Postponing a round doesn't change it.
  winners_rest: Bool,
  resting: Resting? = none,

  // How many rounds in a row ended empty just before this one.
  empty_rounds: Int = 0,
}

pub Repeat is store.Row { saved_schedule as "first" }

pub fn Repeat.schedule(self) -> Schedule { @saved_schedule.schedule() }

pub data Deadline { at: Moment, repeat: Repeat? = none }

pub data Round {
  id: Text,
  question: Question,

  // By name. A ballot names its option, so it can't come to stand for something else.
  options: Map<Text, Suggestion> = Map(),

  // The option that each voter chose. It's keyed by voter, so nobody can have two ballots.
  ballots: Map<Text, Text> = Map(),
  deadline: Deadline? = none,
} where ballots.all((_, choice) => options.has(choice))

// A round that has been drawn. The result is a ballot, so an option without any can't be saved as
// the winner. Other modules can't make or edit one, so theirs all come from `Round.draw`.
pub type Draw {
  pub readonly round: Round,
  pub readonly drawn_voter: Text,
  pub readonly drawn_by: Text?,  // the host, or none if it was drawn at its deadline
  pub readonly drawn_at: Moment,
} where round.ballots.has(drawn_voter)

pub Draw is store.Row

// Whether it has reached its deadline.
pub fn Round.is_due(self, now: Moment) -> Bool {
  @deadline is some(deadline) and deadline.at <= now
}

pub fn Round.repeats(self) -> Bool { @deadline?.repeat is not none }

pub fn Round.schedule(self) -> Schedule? { @deadline?.repeat?.schedule() }

// The draw may come a little after the deadline, so each change has to look at the clock itself.
pub fn Round.check_not_due(self, now: Moment) {
  if @is_due(now) {
    fail calls.invalid("The round has reached its deadline, and its ballots are being drawn.")
  }
}

pub fn Round.ballots_for(self, option: Str) -> Int {
  claim result == @ballots.keys().count(voter => @ballots.get(voter) == option)

  @ballots.values().count(choice => choice == option)
}

// ## Options

// Trims a name, and turns each run of white space inside it into one ordinary space.
pub fn single_spaced(name: Str) -> Text { unicode.words(name).join(" ") }

// A name that an earlier build saved may not be single-spaced.
pub fn option_key(name: Str) -> Text { unicode.name_key(single_spaced(name)) }

// allow(slow-guard): a round has few ballots to check.
pub fn Round.suggest(edit self, name: Str, suggestion: Suggestion) {
  claim identical(@ballots, old @ballots)
  spec is_new = every other, _ in old @options { option_key(other) != option_key(name) }
  claim succeeds == (is_new and (old @options).size < 30)
  claim if succeeds {
    not (old @options).has(name) and @options.get(name) == suggestion
  }

  claim every other: Text {
    other == name or @options.get(other) == (old @options).get(other)
  }

  key = option_key(name)
  if @options.keys().first_where(other => option_key(other) == key) is some(twin) {
    fail calls.invalid("“{twin}” has already been suggested.", field: "name")
  }

  if @options.size >= max_options {
    fail calls.invalid("A round has room for {max_options} options. Withdraw one first.")
  }

  @options[name] = suggestion
}

// allow(slow-guard): a round has few ballots to check.
pub fn Round.withdraw(edit self, option: Str) {
  claim identical(@ballots, old @ballots)
  claim succeeds == (old @ballots_for(option) == 0)
  claim if succeeds { not @options.has(option) }
  claim every other: Text {
    other == option or @options.get(other) == (old @options).get(other)
  }

  if @ballots.any((_, choice) => choice == option) {
    fail calls.invalid("Someone has voted for “{option}”, so it has to stay.")
  }

  @options.retain((name, _) => name != option)
}

// ## Ballots

// Casts the voter's ballot, or moves it if they have one.
// allow(slow-guard): a round has few ballots to check.
pub fn Round.cast(edit self, voter: Str, option: Str) {
  claim succeeds == (old @options).has(option)
  claim if succeeds { @ballots.get(voter) == option }
  claim every other: Text {
    other == voter or @ballots.get(other) == (old @ballots).get(other)
  }

  if not @options.has(option) {
    fail calls.invalid("That option has been withdrawn. Choose another.")
  }

  @ballots[voter] = option
}

// allow(slow-guard): a round has few ballots to check.
pub fn Round.take_back(edit self, voter: Str) {
  claim @id == old @id and @question == old @question and identical(@options, old @options)
  claim every other, choice in @ballots { (old @ballots).get(other) == choice }
  claim every other: Text {
    @ballots.has(other) == (other != voter and (old @ballots).has(other))
  }

  claim every other: Text {
    other == voter or @ballots.get(other) == (old @ballots).get(other)
  }

  @ballots.retain((other, _) => other != voter)
}

// ## The draw
// The ballots are numbered from 0, and a ticket is one of those numbers, picked at random.

pub fn Round.draw(self, ticket: Int, host: Text?, now: Moment) -> Draw {
  require 0 <= ticket < @ballots.size
  claim identical(result.round, self)

  // The drawn ballot decides, so an option without ballots never wins.
  claim @ballots.get(result.drawn_voter) == result.winner()
  claim @ballots_for(result.winner()) > 0

  Draw { round: self, drawn_voter: @ballots.keys()[ticket], drawn_by: host, drawn_at: now }
}

pub fn Draw.winner(self) -> Text {
  @round.ballots.get(@drawn_voter) else panic("a Draw's type says that the ballot is there")
}

// Each ballot is drawn by exactly one ticket, whoever draws and whenever they do.
pub proof fn every_ballot_has_one_ticket(round: Round, voter: Text, host: Text?, now: Moment) {
  require round.ballots.has(voter)
  claim any own_ticket in 0..round.ballots.size {
    every ticket in 0..round.ballots.size {
      (round.draw(ticket, host, now).drawn_voter == voter) == (ticket == own_ticket)
    }
  }
}

// A minority is never shut out or shortchanged: an option wins on as many tickets as it has
// ballots.
pub proof fn odds_match_ballots(round: Round, option: Text, host: Text?, now: Moment) {
  claim range_list(0, round.ballots.size).count(ticket => {
    0 <= ticket < round.ballots.size and round.draw(ticket, host, now).winner() == option
  }) == round.ballots_for(option)
}
