// The rules about rounds, which `State.rules` holds every change to. Each compares the State before
// a change with the State after it. `actor` is whoever made the change, and `now` is when.
// Once a round has reached its deadline, deadline_rules.stet says what may become of it.
import unicode
import ./round { Round, max_options }
import ./rule_helpers { inside }
import ./state { State }

pub fn only_hosts_run_rounds(before: State, after: State, actor: Str, now: Moment) -> Bool {
  after.open_rounds.all_changes(before.open_rounds, (group_id, old_row, new_row) => {
    if new_row is some(row) and row.owner != group_id { return false }
    if before.is_host(group_id, actor) { return true }
    was = inside(old_row, group_id) else return false
    if was.is_due(now) { return true }
    updated = inside(new_row, group_id) else return false
    before.is_member(group_id, actor) and updated.id == was.id and updated.question == was.question
  })
}

// The options that a round opens with may be anyone's, since they're carried over.
pub fn only_own_options_change(before: State, after: State, actor: Str, now: Moment) -> Bool {
  after.open_rounds.all_changes(before.open_rounds, (group_id, old_row, new_row) => {
    updated = inside(new_row, group_id) else return true
    was = inside(old_row, group_id) else return true
    if was.is_due(now) { return true }
    adds_only_own = updated.options.all((name, suggestion) => {
      was.options.get(name) == suggestion or suggestion.suggested_by == actor
    })

    adds_only_own and was.options.all((name, suggestion) => {
      updated.options.get(name) == suggestion
        or suggestion.suggested_by == actor
        or (before.is_host(group_id, actor) and not updated.options.has(name))
    })
  })
}

// An earlier build may have saved names that differ only in their spacing, so this allows those.
pub fn options_are_few_and_distinct(before: State, after: State) -> Bool {
  after.open_rounds.all_changes(before.open_rounds, (group_id, old_row, new_row) => {
    names = inside(new_row, group_id)?.options.keys() else return true
    if inside(old_row, group_id)?.options.keys() == names { return true }  // as after every vote
    names.size <= max_options
      and Set.of(names.map(name => unicode.name_key(name))).size == names.size
  })
}

// A ballot that's in the hat is as it was, unless its voter, a member, made the change.
pub fn only_own_ballots_are_cast(before: State, after: State, actor: Str) -> Bool {
  after.open_rounds.all_changes(before.open_rounds, (group_id, old_row, new_row) => {
    updated = inside(new_row, group_id) else return true
    was = inside(old_row, group_id) else return updated.ballots.size == 0
    casts_only_own_ballot(was, updated, after, group_id, actor)
  })
}

pub fn casts_only_own_ballot(
  was: Round,
  updated: Round,
  db: State,
  group_id: Str,
  actor: Str,
) -> Bool {
  updated.ballots.all((voter, choice) => {
    (updated.id == was.id and was.ballots.get(voter) == choice)
      or (voter == actor and db.is_member(group_id, voter))
  })
}

// While a round is open, a ballot is only taken out by its voter, or as they leave the group.
pub fn only_own_ballots_are_taken_out(
  before: State,
  after: State,
  actor: Str,
  now: Moment,
) -> Bool {
  after.open_rounds.all_changes(before.open_rounds, (group_id, old_row, new_row) => {
    updated = inside(new_row, group_id) else return true
    was = inside(old_row, group_id) else return true
    was.is_due(now) or keeps_members_ballots(was, updated, after, group_id, actor)
  })
}

pub fn keeps_members_ballots(
  was: Round,
  updated: Round,
  db: State,
  group_id: Str,
  actor: Str,
) -> Bool {
  was.ballots.all((voter, _) => {
    updated.ballots.has(voter) or voter == actor or not db.is_member(group_id, voter)
  })
}

pub fn ballots_leave_with_their_voters(before: State, after: State) -> Bool {
  after.memberships.all_changes(before.memberships, (key, _, new_role) => {
    (group_id, person_id) = key
    round = inside(after.open_rounds.get(group_id), group_id) else return true
    new_role is not none or not round.ballots.has(person_id)
  })
}

// A result is saved under its round's id, where another rule keeps it from being replaced. Together
// they let a round be drawn only once.
pub fn draws_close_the_open_round(before: State, after: State, actor: Str, now: Moment) -> Bool {
  after.draws.all_changes(before.draws, (key, _, new_row) => {
    (group_id, round_id) = key
    drawn = inside(new_row, group_id) else return false
    has_the_right = match drawn.drawn_by {
      some(host) =>
        host == actor and before.is_host(group_id, actor) and not drawn.round.is_due(now)
      none => drawn.round.is_due(now)
    }

    has_the_right
      and drawn.round.id == round_id
      and inside(before.open_rounds.get(group_id), group_id) == drawn.round
      and (not after.open_rounds.has(group_id)
        or (drawn.drawn_by is none
          and inside(after.open_rounds.get(group_id), group_id) is some(next)
          and next.id != round_id))
  })
}
