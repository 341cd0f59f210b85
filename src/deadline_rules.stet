// The rules about deadlines, which `State.rules` holds every change to. `actor` is whoever made the
// change, and `now` is when.
import ./round { Repeat, Round }
import ./rule_helpers { inside, is_newly_drawn }
import ./state { State }

pub fn only_hosts_set_deadlines(before: State, after: State, actor: Str, now: Moment) -> Bool {
  after.open_rounds.all_changes(before.open_rounds, (group_id, old_row, new_row) => {
    updated = inside(new_row, group_id) else return true
    if inside(old_row, group_id)?.is_due(now) == true { return true }
    if inside(old_row, group_id) is some(was) and was.id == updated.id {
      if updated.deadline == was.deadline { return true }
      (some(earlier), some(later)) = (was.deadline, updated.deadline) else return false
      if later.at < earlier.at { return false }
      if later.repeat is some(repeat) and not is_same_repeat(earlier.repeat, repeat) {
        return false
      }

      if later.at == earlier.at { return before.is_host(group_id, actor) }
    }

    deadline = updated.deadline else return true
    before.is_host(group_id, actor) and now < deadline.at <= now + 24h * 31
  })
}

// Whether they differ in nothing but their schedules.
fn is_same_repeat(earlier: Repeat?, later: Repeat) -> Bool {
  earlier is some(repeat) and later == Repeat { ..repeat, saved_schedule: later.saved_schedule }
}

// The rule above says how the deadline may move with it.
pub fn only_hosts_change_schedules(before: State, after: State, actor: Str) -> Bool {
  after.open_rounds.all_changes(before.open_rounds, (group_id, old_row, new_row) => {
    was = inside(old_row, group_id) else return true
    updated = inside(new_row, group_id) else return true
    (some(earlier), some(later)) = (was.deadline?.repeat, updated.deadline?.repeat) else return true
    if later.saved_schedule == earlier.saved_schedule { return true }
    before.is_host(group_id, actor)
      and updated.id == was.id
      and updated.question == was.question
      and updated.options == was.options
      and updated.ballots == was.ballots
      and after.draws.size() == before.draws.size()
      and after.open_rounds.size() == before.open_rounds.size()
  })
}

// Another rule holds a result to the round as it stood.
pub fn due_rounds_only_end(before: State, after: State, now: Moment) -> Bool {
  after.open_rounds.all_changes(before.open_rounds, (group_id, old_row, new_row) => {
    was = inside(old_row, group_id) else return true
    deadline = was.deadline else return true
    if now < deadline.at { return true }
    if was.ballots.size > 0 and not is_newly_drawn(before, after, group_id, was.id) { return false }
    next = inside(new_row, group_id) else return new_row is none
    after.member_count(group_id) > 0 and may_follow(was, next, now)
  })
}

// Whether `next` carries on the repeat that a host set for `was`, and adds nothing of its own.
pub fn may_follow(was: Round, next: Round, now: Moment) -> Bool {
  (some(deadline), some(repeat)) = (was.deadline, was.deadline?.repeat) else return false
  (some(next_deadline), some(next_repeat)) =
    (next.deadline, next.deadline?.repeat) else return false
  has_known_options = next.options.all((name, suggestion) => {
    was.options.get(name) == suggestion
      or (repeat.resting is some(rested)
        and rested.name == name
        and rested.suggestion == suggestion)
  })

  rests_a_known_option = match next_repeat.resting {
    some(resting) => was.options.get(resting.name) == resting.suggestion
    none => true
  }

  has_known_options
    and next.id != was.id
    and next.question == was.question
    and next.ballots.size == 0
    and next_deadline.at >= deadline.at + 24h
    and next_deadline.at > now
    and next_repeat.saved_schedule == repeat.saved_schedule
    and next_repeat.winners_rest == repeat.winners_rest
    and rests_a_known_option
    and (was.ballots.size > 0 or repeat.empty_rounds < next_repeat.empty_rounds < 3)
}

pub fn early_draws_leave_nobody_out(before: State, after: State, now: Moment) -> Bool {
  after.draws.all_changes(before.draws, (key, _, new_row) => {
    (group_id, _) = key
    drawn = inside(new_row, group_id) else return true
    deadline = drawn.round.deadline else return true
    now >= deadline.at
      or (deadline.repeat is none and before.has_everyone_voted(group_id, drawn.round))
  })
}

pub fn empty_rounds_had_no_ballots(before: State, after: State, now: Moment) -> Bool {
  after.latest_empty.all_changes(before.latest_empty, (group_id, _, new_row) => {
    notice = inside(new_row, group_id) else return false
    was = inside(before.open_rounds.get(group_id), group_id) else return false
    was.id == notice.round_id
      and was.ballots.size == 0
      and was.deadline?.at == notice.deadline
      and notice.deadline <= now
  })
}

pub fn ended_repeats_are_told(before: State, after: State, now: Moment) -> Bool {
  are_notices_true = after.latest_empty.all_changes(before.latest_empty, (group_id, _, new_row) => {
    if inside(new_row, group_id)?.ended_repeat != true { return true }
    repeat = inside(before.open_rounds.get(group_id), group_id)?.deadline?.repeat else return false
    repeat.empty_rounds >= 2
  })

  // A host who stops a repeat or calls it off does so before the deadline.
  are_notices_true
    and after.open_rounds.all_changes(before.open_rounds, (group_id, old_row, new_row) => {
      was = inside(old_row, group_id) else return true
      has_run_out = was.repeats() and was.is_due(now) and new_row is none
      if not has_run_out or after.member_count(group_id) == 0 { return true }
      notice = inside(after.latest_empty.get(group_id), group_id) else return false
      notice.round_id == was.id and notice.ended_repeat
    })
}
