// What the server saves, and the rules that it follows. Rows are held in memory, and each change is
// synced to a log on disk before the reply is sent.
import time
import server/members
import server/private_rows { Private }
import server/saved_state
import server/store
import ./allowance_rules
import ./deadline_rules
import ./group_rules
import ./roles { Role }
import ./round { Draw, Round }
import ./round_rules
import ./thrown_out_rules

// A form shows the message that follows each `where`.
pub type UserName = Text
  where not it.is_blank() and it.char_count() <= 100, "Enter a name of up to 100 characters."

pub type GroupName = Text
  where not it.is_blank() and it.char_count() <= 60, "Name the group, in up to 60 characters."

// Whoever has the invitation code may join.
pub data Group { name: GroupName, invitation_code: Text }

// What someone is in one group. It has nothing to do with their account's role on the site.
pub type GroupRole = member | host

pub data MembershipIndexes { person: store.Index<Text>, hosted_group: store.Index<Text> }

pub MembershipIndexes is store.Indexes<(Text, Text), GroupRole> {
  fn add_keys(edit self, key: (Text, Text), role: GroupRole) {
    (group_id, person_id) = key
    @person.add(person_id)
    if role is :host { @hosted_group.add(group_id) }
  }
}

pub data RoundIndexes { deadline: store.Due }

pub RoundIndexes is store.Indexes<Text, Private<Round>> {
  fn add_keys(edit self, _group_id: Text, round: Private<Round>) {
    at = round.read_for_index(@deadline).deadline?.at
    @deadline.add(at)
  }
}

// A round that reached its deadline with an empty hat. The third in a row ends a repeat.
pub data SavedEmptyRound { round_id: Text, deadline: Moment, ended_repeat: Bool = false }

// How many groups and rounds someone started on one day, in UTC.
pub data Starts { day: time.Date, count: Int }

// Why a ballot was thrown out: its round was called off, or its voter was removed.
pub type Reason = called_off | removed

// A ballot that a host threw out. `place` counts the group's earlier ones, since times can tie.
pub data ThrownOut {
  place: Int,
  question: Text,
  voter: Text,
  choice: Text,
  host: Text,
  reason: Reason,
  thrown_at: Moment,
}

// Each private row's owner is its group.
pub type State {
  // By user id. Show these to others, and not email addresses.
  pub names: store.Table<Text, UserName> = store.Table(),
  pub groups: store.Table<Text, Private<Group>> = store.Table(),  // by id

  // By group and person.
  pub memberships: store.Table<(Text, Text), GroupRole, store.InMemory, MembershipIndexes> =
    store.Table(),

  // The invitation code that each member gave, by group and person. The rules can't see a request,
  // so they look here. A founder has none, and nor does anyone who joined before these were kept.
  pub codes_given: store.Table<(Text, Text), Private<Text>> = store.Table(),

  // By group, which therefore has at most one.
  pub open_rounds: store.Table<Text, Private<Round>, store.InMemory, RoundIndexes> = store.Table(),

  // By group and round, so a round has at most one. Ids sort by age, so the oldest comes first.
  pub draws: store.Table<(Text, Text), Private<Draw>> = store.Table(),

  // By group. Only the latest is kept, for the group's screen, since it's no part of the history.
  pub latest_empty: store.Table<Text, Private<SavedEmptyRound>> = store.Table(),

  // By group, round and voter, so a person has at most one for each round.
  pub thrown_out: store.Table<(Text, Text, Text), Private<ThrownOut>> = store.Table(),

  // By user id, for the last day on which they started anything.
  pub starts: store.Table<Text, Starts> = store.Table(),
}

pub State is store.Tables { latest_empty as "unvoted" }

pub const database = saved_state.Database<State>.new()

// Users sign in with an email address that they've shown is theirs. Their session is in a cookie.
pub const store_options: saved_state.Options = saved_state.Options {
  members: members.Options {
    token_transport: :cookie,
    names: :confirmed_emails,
    // So that an admin who leaves can be removed by another. Any admin can then demote or disable
    // the rest.
    top_role: Role.admin.rank(),
  },
}

pub State is saved_state.Stored {
  keeps_members = true
  keeps_jobs = true
  staff_role = Role.staff.rank()  // The lowest rank for an export that takes `Staff`.

  // This runs after every change, and nothing is saved if a rule is broken. Each `proved require`
  // also has `stet prove` show that no mutation can break that rule.
  fn rules(before: State, after: State, edit tx: saved_state.Tx) {
    // A new table won't compile until it's listed here.
    State {
      names,
      groups: _,
      memberships: _,
      codes_given: _,
      open_rounds: _,
      draws,
      latest_empty: _,
      thrown_out,
      starts: _,
    } = after

    only_own_name = names.all_changes(before.names, (member_id, _, _) => member_id == tx.user_id)
    tx.guard_rule(
      "only staff can set someone else's name",
      only_own_name or tx.role >= Role.staff.rank(),
    )

    kept_groups = tx.keeps_rule(
      "only a host changes a group, and nobody deletes one",
      group_rules.only_hosts_change_groups(before, after, tx.user_id),
    )
    proved require kept_groups

    kept_roles = tx.keeps_rule(
      "only a host gives a role or removes someone",
      group_rules.only_hosts_manage_members(before, after, tx.user_id),
    )
    proved require kept_roles

    kept_invitations = tx.keeps_rule(
      "people only join a group themselves, by founding it or by giving its current code",
      group_rules.joining_takes_the_code(before, after, tx.user_id),
    )
    proved require kept_invitations

    // This isn't proved, since a proof doesn't know that a new id differs from the old code.
    tx.guard_rule(
      "removing someone replaces the invitation code",
      group_rules.removal_replaces_the_code(before, after, tx.user_id),
    )

    kept_a_host = tx.keeps_rule(
      "a group that has members has a host",
      group_rules.groups_keep_a_host(before, after),
    )
    proved require kept_a_host

    kept_a_working_host = tx.keeps_rule(
      "a group that loses a host, and still has members, has a host who can sign in",
      group_rules.lost_hosts_leave_a_working_one(before, after, tx.members),
    )
    proved require kept_a_working_host

    kept_rounds = tx.keeps_rule(
      "only a member changes a round, and only a host opens, rewords or ends one, until its deadline",
      round_rules.only_hosts_run_rounds(before, after, tx.user_id, tx.now),
    )
    proved require kept_rounds

    kept_options = tx.keeps_rule(
      "members change only their own options, though a host may withdraw anyone's",
      round_rules.only_own_options_change(before, after, tx.user_id, tx.now),
    )
    proved require kept_options

    // This isn't proved, since a new round takes its options on trust from a saved one.
    tx.guard_rule(
      "a round has at most 30 options, and no two with the same name",
      round_rules.options_are_few_and_distinct(before, after),
    )

    kept_casting = tx.keeps_rule(
      "only a member casts a ballot, and only their own",
      round_rules.only_own_ballots_are_cast(before, after, tx.user_id),
    )
    proved require kept_casting

    kept_ballots = tx.keeps_rule(
      "nobody takes out another member's ballot",
      round_rules.only_own_ballots_are_taken_out(before, after, tx.user_id, tx.now),
    )
    proved require kept_ballots

    kept_leavers = tx.keeps_rule(
      "someone who has left has no ballot in the hat",
      round_rules.ballots_leave_with_their_voters(before, after),
    )
    proved require kept_leavers

    kept_draws = tx.keeps_rule(
      "a host, or else its deadline, draws the open round as it stands, which closes it",
      round_rules.draws_close_the_open_round(before, after, tx.user_id, tx.now),
    )
    proved require kept_draws

    kept_deadlines = tx.keeps_rule(
      "only a host sets or postpones a deadline or stops a repeat, and no deadline comes forward",
      deadline_rules.only_hosts_set_deadlines(before, after, tx.user_id, tx.now),
    )
    proved require kept_deadlines

    kept_schedules = tx.keeps_rule(
      "only a host changes a schedule, which keeps the round's contents, and draws or opens none",
      deadline_rules.only_hosts_change_schedules(before, after, tx.user_id),
    )
    proved require kept_schedules

    kept_hats = tx.keeps_rule(
      "a round that has reached its deadline is drawn if it has ballots, and only its repeat follows it",
      deadline_rules.due_rounds_only_end(before, after, tx.now),
    )
    proved require kept_hats

    kept_waiting = tx.keeps_rule(
      "no round is drawn before its deadline if it repeats, or if a member has no ballot in it",
      deadline_rules.early_draws_leave_nobody_out(before, after, tx.now),
    )
    proved require kept_waiting

    kept_notices = tx.keeps_rule(
      "a group is only told that nobody voted when its round ends empty at the deadline",
      deadline_rules.empty_rounds_had_no_ballots(before, after, tx.now),
    )
    proved require kept_notices

    kept_endings = tx.keeps_rule(
      "a group is told that its repeat has ended just when its third empty round ends it",
      deadline_rules.ended_repeats_are_told(before, after, tx.now),
    )
    proved require kept_endings

    kept_results = tx.keeps_rule(
      "a drawn result is never changed or deleted",
      draws.all_old_rows(before.draws, _ => false),
    )
    proved require kept_results

    kept_traces = tx.keeps_rule(
      "a ballot that leaves the hat is recorded as thrown out, unless it's drawn or its voter took it",
      thrown_out_rules.no_ballot_vanishes(before, after, tx.user_id),
    )
    proved require kept_traces

    kept_truth = tx.keeps_rule(
      "a ballot is only recorded as thrown out when it is, and just as it happened",
      thrown_out_rules.entries_are_true(before, after, tx.user_id, tx.now),
    )
    proved require kept_truth

    kept_entries = tx.keeps_rule(
      "the record of a thrown-out ballot is never changed or deleted",
      thrown_out.all_old_rows(before.thrown_out, _ => false),
    )
    proved require kept_entries

    kept_allowance = tx.keeps_rule(
      "nobody adds more than 100 groups and rounds in a day",
      allowance_rules.growth_is_counted(before, after, tx.user_id, time.date(tx.now)),
    )
    proved require kept_allowance

    kept_counts = tx.keeps_rule(
      "a day's count never falls, and nobody changes someone else's",
      allowance_rules.only_own_count_rises(before, after, tx.user_id, time.date(tx.now)),
    )
    proved require kept_counts
  }
}

pub fn State.is_member(self, group_id: Str, person_id: Str) -> Bool {
  @memberships.has((group_id, person_id))
}

pub fn State.is_host(self, group_id: Str, person_id: Str) -> Bool {
  @memberships.get((group_id, person_id)) == some(:host)
}

pub fn State.member_count(self, group_id: Str) -> Int { @memberships.count_under(group_id) }

pub fn State.host_count(self, group_id: Str) -> Int {
  @memberships.count_by(it => it.hosted_group, group_id)
}

// Whether one of the group's hosts can sign in.
pub fn State.has_working_host(self, group_id: Str, accounts: members.Members) -> Bool {
  claim result == any person_id: Text {
    @is_host(group_id, person_id) and accounts.get(person_id) is some(found) and not found.disabled
  }

  hosts = @memberships.all_with_key(it => it.hosted_group, group_id).keys()
  hosts.any(((_, person_id)) => accounts.get(person_id)?.disabled == false)
}

// Whether each of the group's members, disabled or not, has a ballot in the round.
pub fn State.has_everyone_voted(self, group_id: Str, round: Round) -> Bool {
  claim result == every person_id: Text {
    if @is_member(group_id, person_id) { round.ballots.has(person_id) }
  }

  @memberships.all().under(group_id).keys().all(((_, person_id)) => round.ballots.has(person_id))
}

pub fn State.starts_on(self, person_id: Str, day: time.Date) -> Int {
  if @starts.get(person_id) is some(starts) and starts.day == day { starts.count } else { 0 }
}

pub fn State.put_group(edit self, id: Str, take group: Group) {
  @groups.put(id, Private(id, group))
}

pub fn State.put_round(edit self, group_id: Str, take round: Round) {
  @open_rounds.put(group_id, Private(group_id, round))
}

// ## What's saved, for claims
// These read the tables themselves, so that a slip in access.stet can't change a claim as well.

pub spec fn State.group_at(self, group_id: Str) -> Group? {
  (try @groups.row(group_id)).read(private_rows.read_as(group_id))
}

pub spec fn State.code_of(self, group_id: Str) -> Text? { @group_at(group_id)?.invitation_code }

pub spec fn State.round_in(self, group_id: Str) -> Round? {
  (try @open_rounds.row(group_id)).read(private_rows.read_as(group_id))
}

// Returns none unless that round is the open one, any deadline is still to come, and the person is
// in its group.
pub spec fn State.round_open_to(
  self,
  person_id: Str,
  group_id: Str,
  round_id: Str,
  now: Moment,
) -> Round? {
  round = try @round_in(group_id)
  if round.deadline is some(deadline) and now >= deadline.at { return none }
  if round.id == round_id and @is_member(group_id, person_id) { round } else { none }
}

pub spec fn State.latest_empty_in(self, group_id: Str) -> SavedEmptyRound? {
  (try @latest_empty.row(group_id)).read(private_rows.read_as(group_id))
}

pub spec fn State.draw_in(self, group_id: Str, round_id: Str) -> Draw? {
  (try @draws.row((group_id, round_id))).read(private_rows.read_as(group_id))
}

// Whether `draws` has each of the group's results, and has no room for anything else.
pub spec fn State.has_just_these_draws(self, group_id: Str, draws: [Draw]) -> Bool {
  draws.size == @draws.count_in(:under(group_id)) and every round_id: Text {
    if @draw_in(group_id, round_id) is some(saved) {
      any drawn in draws { identical(drawn, saved) }
    }
  }
}

spec fn State.thrown_out_in(self, group_id: Str, round_id: Str, voter: Str) -> ThrownOut? {
  (try @thrown_out.row((group_id, round_id, voter))).read(private_rows.read_as(group_id))
}

// Whether `entries` has each of the group's thrown-out ballots, and has no room for anything else.
pub spec fn State.has_just_these_thrown_out(self, group_id: Str, entries: [ThrownOut]) -> Bool {
  entries.size == @thrown_out.count_in(:under(group_id)) and every round_id: Text {
    every voter: Text {
      if @thrown_out_in(group_id, round_id, voter) is some(saved) {
        any entry in entries { identical(entry, saved) }
      }
    }
  }
}
