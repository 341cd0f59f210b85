// Works out the round that follows a repeating one.
import ./deadline_rules { may_follow }
import ./round { Deadline, Repeat, Resting, Round, Suggestion, max_options, option_key }

// `winner` is none if the round ended empty. Returns none if no round follows.
pub fn next_round(ended: Round, winner: Text?, id: Str, now: Moment) -> Round? {
  claim (result is not none)
    == (ended.deadline?.repeat is some(set) and (winner is not none or set.empty_rounds < 2))

  // Nobody's option is lost, unless it has won and winners rest.
  claim if result is some(next) {
    every name, suggestion in ended.options {
      is_resting = name == winner and ended.deadline?.repeat?.winners_rest == true
      next.options.get(name) == if is_resting { none } else { some(suggestion) }
    }
  }

  // However late the draw was, members have all but a minute of a day in which to vote.
  claim if result is some(next) { next.deadline is some(due) and due.at > now + 23h + 59m }

  // The proofs of `State.rules` go by this claim.
  spec has_ended = ended.is_due(now) and (winner is none) == (ended.ballots.size == 0)
  claim if result is some(next) and has_ended and id != ended.id { may_follow(ended, next, now) }

  deadline = try ended.deadline
  repeat = try deadline.repeat
  empty_rounds = if winner is none { repeat.empty_rounds + 1 } else { 0 }
  if empty_rounds >= 3 { return none }

  // A draw that's on time still comes a moment late, which mustn't cost the group a week.
  opened_at = if now < deadline.at + 1m { deadline.at } else { now }
  upcoming = repeat.schedule().next_from(opened_at + 24h) catch _ {
    panic("a zone is checked before it's saved")
  }

  resting = if repeat.winners_rest { sent_to_rest(ended, winner) } else { none }
  Round {
    id,
    question: ended.question,
    options: next_options(ended.options, resting, repeat.resting),
    deadline: Deadline { at: upcoming.at, repeat: Repeat { ..repeat, resting, empty_rounds } },
  }
}

fn sent_to_rest(ended: Round, winner: Text?) -> Resting? {
  name = try winner
  Resting { name, suggestion: try ended.options.get(name) }
}

fn next_options(
  offered: Map<Text, Suggestion>,
  leaving: Resting?,
  returning: Resting?,
) -> Map<Text, Suggestion> {
  var options = copy offered
  options.retain((name, _) => name != leaving?.name)
  rested = returning else return options

  // A twin was suggested while it rested. That one either stays, or has just won.
  has_twin = offered.any((name, _) => option_key(name) == option_key(rested.name))
  if not has_twin and options.size < max_options { options[rested.name] = rested.suggestion }
  options
}
