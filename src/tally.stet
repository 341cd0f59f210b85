// A round as the page shows it.
import ./access { Viewer }
import ./round { Question, Round }
import ./state { State }

pub data Tally { id: Text, question: Question }

pub fn Tally.new(_db: State, _viewer: Viewer, round: Round) -> Tally {
  Tally { id: round.id, question: round.question }
}
