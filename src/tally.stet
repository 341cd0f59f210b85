// A round as the page shows it, with its ballots gathered under their options.
import ./access { Viewer }
import ./account
import ./round { Question, Round }
import ./schedule { Schedule }
import ./state { State }

pub data Voter { key id: Text, name: Text }

pub data Contender {
  key name: Text,
  note: Text,
  suggested_by: Text,
  voters: List<Voter>,
  is_my_choice: Bool,
  may_withdraw: Bool,
}

// The options stay in the order that they were suggested, so none moves as someone reaches for it.
pub data Tally {
  id: Text,
  question: Question,
  options: List<Contender>,
  ballot_count: Int,
  deadline: Moment?,
  repeats: Bool,
  schedule: Schedule?,
  winners_rest: Bool,
}

// The hat as a host saw it when they chose to draw, or to call the round off.
pub data HatCount { round_id: Text, ballots: Int }

// Whether it has each of the round's options, with just the voters whose ballots are for that one.
pub spec fn Tally.shows(self, round: Round, viewer_id: Str) -> Bool {
  @id == round.id
    and @question == round.question
    and @ballot_count == round.ballots.size
    and @deadline == round.deadline?.at
    and @repeats == (round.deadline?.repeat is not none)
    and @schedule?.weekday == round.deadline?.repeat?.saved_schedule.date.weekday()
    and @schedule?.time == round.deadline?.repeat?.saved_schedule.time
    and @schedule?.zone == round.deadline?.repeat?.saved_schedule.zone
    and @options.map(option => option.name) == round.options.keys()
    and every option in @options {
      option.is_my_choice == (round.ballots.get(viewer_id) == option.name)
        and are_voters_for(option.voters, round, option.name)
    }
}

// The page works out the odds from the size of this list, and `odds_match_ballots` is about the
// same count.
spec fn are_voters_for(voters: [Voter], round: Round, option: Str) -> Bool {
  voters.size == round.ballots_for(option)
    and (every voter in voters { round.ballots.get(voter.id) == option })
    and (every id, choice in round.ballots {
      choice != option or any voter in voters { voter.id == id }
    })
}

pub fn Tally.new(db: State, viewer: Viewer, round: Round) -> Tally {
  claim result.shows(round, viewer.id)

  options = round.options.map((name, suggestion) => Contender {
    name,
    note: suggestion.note,
    suggested_by: account.name_of(db, suggestion.suggested_by),
    voters: voters_for(db, round, name),
    is_my_choice: round.ballots.get(viewer.id) == name,
    may_withdraw: viewer.may_withdraw(suggestion) and round.ballots_for(name) == 0,
  })

  Tally {
    id: round.id,
    question: round.question,
    options,
    ballot_count: round.ballots.size,
    deadline: round.deadline?.at,
    repeats: round.repeats(),
    schedule: round.schedule(),
    winners_rest: round.deadline?.repeat?.winners_rest else false,
  }
}

fn voters_for(db: State, round: Round, option: Str) -> List<Voter> {
  claim are_voters_for(result, round, option)

  ids = round.ballots.keys().filter(id => round.ballots.get(id) == option)
  ids.map(id => Voter { id, name: account.name_of(db, id) })
}
