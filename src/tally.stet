// A round as the page shows it, with its ballots gathered under their options.
import ./access { Viewer }
import ./account
import ./round { Question, Round }
import ./state { State }

pub data Voter { key id: Text, name: Text }

pub data Contender {
  key name: Text,
  note: Text,
  suggested_by: Text,
  voters: List<Voter>,
  is_my_choice: Bool,
  may_withdraw: Bool,
}

// The options stay in the order that they were suggested, so none moves as someone reaches for it.
pub data Tally { id: Text, question: Question, options: List<Contender>, ballot_count: Int }

pub fn Tally.new(db: State, viewer: Viewer, round: Round) -> Tally {
  options = round.options.map((name, suggestion) => Contender {
    name,
    note: suggestion.note,
    suggested_by: account.name_of(db, suggestion.suggested_by),
    voters: voters_for(db, round, name),
    is_my_choice: round.ballots.get(viewer.id) == name,
    may_withdraw: viewer.may_withdraw(suggestion) and round.ballots_for(name) == 0,
  })

  Tally { id: round.id, question: round.question, options, ballot_count: round.ballots.size }
}

fn voters_for(db: State, round: Round, option: Str) -> List<Voter> {
  ids = round.ballots.keys().filter(id => round.ballots.get(id) == option)
  ids.map(id => Voter { id, name: account.name_of(db, id) })
}
