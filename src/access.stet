// Who may see and do what. Queries and mutations get their rows from these functions, and don't
// test the user themselves.
import calls
import server/backend { User }
import server/private_rows { Reader }
import ./round { Draw, Round, Suggestion }
import ./state { Group, SavedEmptyRound, State, ThrownOut }

// A member who is looking at one of their groups. Only this module can make one.
pub check Viewer {
  pub readonly id: Text,
  pub readonly group_id: Text,
  pub readonly is_host: Bool,
  reader: Reader,
} where reader.owner == group_id

// An outsider gets the same answer whether or not the group exists.
pub fn viewer(db: State, user: User, group_id: Str) -> Viewer {
  claim succeeds == db.is_member(group_id, user.id)
  claim if succeeds { result.reader.owner == group_id }
  claim if succeeds {
    result.id == user.id
      and result.group_id == group_id
      and result.is_host == db.is_host(group_id, user.id)
  }

  role = db.memberships.get((group_id, user.id))
    else fail calls.not_found("You aren't in this group. Ask one of its hosts for a link.")
  Viewer { id: user.id, group_id, is_host: role is :host, reader: private_rows.read_as(group_id) }
}

// What only a host may do. `words` ends the sentence that anyone else is refused with.
pub table HostAction | words: Str {
  invite             | "invite people"
  give_roles         | "choose the hosts"
  remove_members     | "remove someone"
  rename_group       | "rename the group"
  open_round         | "open a round"
  reword_round       | "change the question"
  postpone           | "postpone a deadline"
  change_schedule    | "change the schedule"
  stop_repeat        | "stop a repeat"
  call_off_round     | "call off a round"
  draw               | "draw"
}

pub fn Viewer.permit(self, action: HostAction) {
  if not @is_host { fail calls.forbidden("Only a host can {action.words}.") }
}

pub fn Viewer.may_withdraw(self, suggestion: Suggestion) -> Bool {
  @is_host or suggestion.suggested_by == @id
}

// ## Groups

pub fn own_group_ids(db: State, user: User) -> List<Text> {
  db.memberships.all_with_key(it => it.person, user.id).keys().map(((group_id, _)) => group_id)
}

pub fn group_name(db: State, member: Viewer) -> state.GroupName {
  claim db.group_at(member.group_id)?.name == result

  group(db, member).name
}

// This includes the invitation code. Each account has a ballot, so only hosts may hand that out.
pub fn whole_group(db: State, member: Viewer, action: HostAction) -> Group {
  claim succeeds == member.is_host
  claim before group(_, _) { member.is_host }

  member.permit(action)
  group(db, member)
}

fn group(db: State, member: Viewer) -> Group {
  stored = db.groups.get(member.group_id) else panic("a group is never deleted")
  stored.read(member.reader) else panic("a group owns its row")
}

// Fails unless `code` is the group's current one. A group that everyone has left takes nobody.
pub fn invited_group_name(db: State, group_id: Str, code: Str) -> Text {
  claim if succeeds {
    db.groups.get(group_id) is some(row)
      and row.read(private_rows.read_as(group_id))?.invitation_code == code
  }

  if db.groups.get(group_id) is some(stored)
      and stored.read(private_rows.read_as(group_id)) is some(found)
      and found.invitation_code == code
      and db.host_count(group_id) > 0 {
    return found.name
  }

  fail calls.not_found("This invitation link doesn't work. Ask a host for a new one.")
}

pub fn member_ids(db: State, member: Viewer) -> List<Text> {
  db.memberships.all().under(member.group_id).keys().map(((_, person_id)) => person_id)
}

// ## Rounds

pub fn open_round(db: State, member: Viewer) -> Round? {
  stored = try db.open_rounds.get(member.group_id)
  stored.read(member.reader)
}

// A screen may be out of date, so each change names its round, and can't land in a later one.
pub fn round_to_change(db: State, member: Viewer, round_id: Str, now: Moment) -> Round {
  if open_round(db, member) is some(round) and round.id == round_id {
    round.check_not_due(now)
    return round
  }

  if db.draws.has((member.group_id, round_id)) {
    fail calls.invalid("That round has already been drawn, and its result stands.")
  }

  // Ids sort by age, so a later round than this can't have ended empty.
  if latest_empty(db, member) is some(empty) and round_id <= empty.round_id {
    fail calls.not_found("That round has ended, and nothing was drawn.")
  }

  fail calls.not_found("That round has been called off.")
}

pub fn latest_empty(db: State, member: Viewer) -> SavedEmptyRound? {
  stored = try db.latest_empty.get(member.group_id)
  stored.read(member.reader)
}

// This is for the app's own draw, which has no user. It gives nothing until the deadline.
pub fn due_round(db: State, group_id: Str, now: Moment) -> Round? {
  claim identical(
    result,
    if db.round_in(group_id)?.is_due(now) == true { db.round_in(group_id) } else { none },
  )

  round = try (try db.open_rounds.get(group_id)).read(private_rows.read_as(group_id))
  if round.is_due(now) { round } else { none }
}

// ## Draws

pub fn draw(db: State, member: Viewer, round_id: Str) -> Draw {
  stored = db.draws.get((member.group_id, round_id))
    else fail calls.not_found("That round hasn't been drawn.")
  stored.read(member.reader) else panic("a group owns its draws")
}

pub fn latest_draw(db: State, member: Viewer) -> Draw? {
  newest = db.draws.all().under(member.group_id).reversed().limit(1).values()
  (try newest.first()).read(member.reader)
}

// The oldest comes first.
pub fn draws(db: State, member: Viewer) -> List<Draw> {
  claim db.has_just_these_draws(member.group_id, result)

  rows = db.draws.all().under(member.group_id).values()
  rows.map(stored => stored.read(member.reader) else panic("a group owns its draws"))
}

// ## Thrown-out ballots

pub fn thrown_out(db: State, member: Viewer) -> List<ThrownOut> {
  claim db.has_just_these_thrown_out(member.group_id, result)

  rows = db.thrown_out.all().under(member.group_id).values()
  rows.map(stored => stored.read(member.reader) else panic("a group owns its thrown-out ballots"))
}
