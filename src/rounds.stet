// A group's open round, and what hosts do to it short of drawing it.
import calls
import calls { Edit, Seen }
import server/backend { Tx, User }
import ./access
import ./allowance
import ./round { Deadline, Draw, Question, Repeat, Round, Suggestion }
import ./schedule { SavedSchedule, WallTime }
import ./state { State }
import ./tally { HatCount, Tally }
import ./thrown_out

export query current(user: User, db: State, group_id: Text) -> Tally? {
  claim succeeds == db.is_member(group_id, user.id)
  claim if succeeds {
    match db.round_in(group_id) {
      some(round) => result is some(tally) and tally.shows(round, user.id)
      none => result is none
    }
  }

  viewer = access.viewer(db, user, group_id)
  Tally(db, viewer, try access.open_round(db, viewer))
}

// Which of the last drawn round's options a new round starts with.
pub type CarryOver = all_but_the_winner | every_option | no_options

export mutation open(
  user: User,
  edit db: State,
  edit tx: Tx,
  group_id: Text,
  question: Question,
  carry_over: CarryOver = :no_options,
  deadline: WallTime? = none,
  repeats: Bool = false,
  winners_rest: Bool = false,
) {
  host = access.viewer(db, user, group_id)
  host.permit(:open_round)
  if db.open_rounds.has(group_id) {
    fail calls.invalid("A round is already open. Draw it, or call it off, before you open another.")
  }

  allowance.count_start(edit db, tx)
  options = options_to_carry(access.latest_draw(db, host), carry_over)
  var round = Round { id: tx.new_id(), question, options }
  if deadline is some(chosen) {
    weekly = Repeat { saved_schedule: SavedSchedule(chosen), winners_rest }
    repeat = if repeats { some(weekly) } else { none }
    round.deadline = Deadline { at: chosen.as_deadline(tx.now), repeat }
  } else if repeats {
    fail calls.invalid("A round needs a deadline to repeat.")
  }

  db.put_round(group_id, round)
}

fn options_to_carry(latest: Draw?, carry_over: CarryOver) -> Map<Text, Suggestion> {
  claim every name: Text {
    is_carried = carry_over is :every_option
      or (carry_over is :all_but_the_winner and latest?.winner() != name)
    result.get(name) == if is_carried { latest?.round.options.get(name) } else { none }
  }

  drawn = latest else return Map()
  var options = drawn.round.options
  options.retain((name, _) => match carry_over {
    :all_but_the_winner => name != drawn.winner()
    :every_option => true
    :no_options => false
  })

  options
}

export mutation reword(
  user: User,
  edit db: State,
  edit tx: Tx,
  group_id: Text,
  round_id: Text,
  question: Edit<Question>,
) -> Question {
  host = access.viewer(db, user, group_id)
  host.permit(:reword_round)
  var round = access.round_to_change(db, host, round_id, tx.now)
  round.question = question.over(round.question)
  db.put_round(group_id, round)
  round.question
}

export mutation call_off(
  user: User,
  edit db: State,
  edit tx: Tx,
  group_id: Text,
  seen: Seen<HatCount>,
) {
  claim succeeds
    == ((old db).is_host(group_id, user.id)
      and (old db).round_in(group_id) is some(was)
      and was.id == seen.value.round_id
      and not was.is_due(old tx.now)
      and was.ballots.size == seen.value.ballots)

  host = access.viewer(db, user, group_id)
  host.permit(:call_off_round)
  round = access.round_to_change(db, host, seen.value.round_id, tx.now)
  seen.check_unchanged(
    HatCount { round_id: round.id, ballots: round.ballots.size },
    message: "The number of ballots has just changed, so the round wasn't called off.",
  )

  thrown_out.record_called_off(edit db, host, round, tx.now)
  db.open_rounds.remove(group_id)
}
