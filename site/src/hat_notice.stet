// The notice on a group's main screen that a round has ended with nothing drawn.
import locale
import ../../src/deadlines { EmptyRound }
import ../../src/draws { Outcome }
import ../../src/tally { Tally }

pub type Notice = called_off | nobody_voted(deadline: Moment, has_repeat_ended: Bool)

// `watched_id` is the last round that the screen showed while it was open.
pub fn choose_notice(
  current: read Tally?,
  latest: read Outcome?,
  latest_empty: read EmptyRound?,
  watched_id: Text?,
) -> Notice? {
  // Nothing is sent about a round that was called off. It has just gone, neither drawn nor empty.
  if current is none
      and watched_id is some(id)
      and is_newer(id, latest?.round.id)
      and is_newer(id, latest_empty?.id) {
    return :called_off
  }

  empty = try latest_empty
  if not is_newer(empty.id, latest?.round.id) { return none }

  // Someone who comes to a round with a deadline may not know that it's no longer last week's. One
  // with no deadline can't be mistaken for the round that ran out.
  if current is some(round) and round.deadline is none { return none }
  :nobody_voted(empty.deadline, empty.ended_repeat and current is none)
}

// Ids sort by age.
fn is_newer(round_id: Str, other_id: Text?) -> Bool {
  other = other_id else return true
  round_id > other
}

pub view HatNotice(notice: Notice) {
  match notice {
    :called_off => <div class="alert warning" role="alert">
      "A host called off the round, so nothing was drawn."
    </div>
    :nobody_voted(deadline, has_repeat_ended) => <div class="alert warning" role="alert">
      "Nobody voted by the deadline on {locale.moment_date(deadline)}, so nothing was drawn."
      if has_repeat_ended {
        " That was the third empty round in a row, so the weekly repeat has ended."
        " A host can open a new round."
      }
    </div>
  }
}
