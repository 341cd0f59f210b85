// A round as the page shows it.
import ./access { Viewer }
import ./account
import ./round { Question, Round }
import ./state { State }

pub data Contender { key name: Text, note: Text, suggested_by: Text, may_withdraw: Bool }

// The options stay in the order that they were suggested, so none moves as someone reaches for it.
pub data Tally { id: Text, question: Question, options: List<Contender> }

pub fn Tally.new(db: State, viewer: Viewer, round: Round) -> Tally {
  options = round.options.map((name, suggestion) => Contender {
    name,
    note: suggestion.note,
    suggested_by: account.name_of(db, suggestion.suggested_by),
    may_withdraw: viewer.may_withdraw(suggestion) and round.ballots_for(name) == 0,
  })

  Tally { id: round.id, question: round.question, options }
}
