// Works out the round that follows a repeating one.
import ./round { Deadline, Repeat, Resting, Round, Suggestion, max_options, option_key }

// `winner` is none if the round ended empty. Returns none if no round follows.
pub fn next_round(ended: Round, winner: Text?, id: Str, now: Moment) -> Round? {
  deadline = try ended.deadline
  repeat = try deadline.repeat
  empty_rounds = if winner is none { repeat.empty_rounds + 1 } else { 0 }
  if empty_rounds >= 3 { return none }

  // A draw that's on time still comes a moment late, which mustn't cost the group a week.
  opened_at = if now < deadline.at + 1m { deadline.at } else { now }
  resting = if repeat.winners_rest { sent_to_rest(ended, winner) } else { none }
  Round {
    id,
    question: ended.question,
    options: next_options(ended.options, resting, repeat.resting),
    deadline: Deadline {
      at: repeat.first.next_weekly(opened_at + 24h),
      repeat: Repeat { ..repeat, resting, empty_rounds },
    },
  }
}

fn sent_to_rest(ended: Round, winner: Text?) -> Resting? {
  name = try winner
  Resting { name, suggestion: try ended.options.get(name) }
}

fn next_options(
  offered: Map<Text, Suggestion>,
  leaving: Resting?,
  returning: Resting?,
) -> Map<Text, Suggestion> {
  var options = copy offered
  options.retain((name, _) => name != leaving?.name)
  rested = returning else return options

  // A twin was suggested while it rested. That one either stays, or has just won.
  has_twin = offered.any((name, _) => option_key(name) == option_key(rested.name))
  if not has_twin and options.size < max_options { options[rested.name] = rested.suggestion }
  options
}
