// Who is in a group, in what role, and how they leave it.
import calls
import calls { Seen }
import server/backend { Request, Tx, User }
import server/members { Members }
import ./access
import ./access { Viewer }
import ./account
import ./invitations
import ./round_rules
import ./state { database, State }
import ./thrown_out

pub type GroupRole = state.GroupRole

pub data Member { key id: Text, name: Text, is_host: Bool, is_me: Bool }

export query list(user: User, db: State, group_id: Text) -> List<Member> {
  viewer = access.viewer(db, user, group_id)
  access.member_ids(db, viewer).map(id => Member {
    id,
    name: account.name_of(db, id),
    is_host: db.is_host(group_id, id),
    is_me: id == viewer.id,
  })
}

// Returns the ids of the members whose accounts are disabled. A query that reads accounts can't
// take `db`, so pages follow it only every 2 seconds. That's why it isn't part of `list`.
export query disabled(user: User, request: Request, group_id: Text) -> List<Text> {
  accounts = database.members()
  database.read(request, db => disabled_in(user, db, accounts, group_id))
}

pub fn disabled_in(user: User, db: State, accounts: Members, group_id: Str) -> List<Text> {
  ids = access.member_ids(db, access.viewer(db, user, group_id))
  ids.filter(id => accounts.get(id)?.disabled == true)
}

export mutation set_role(
  user: User,
  edit db: State,
  edit tx: Tx,
  group_id: Text,
  person_id: Text,
  role: GroupRole,
) {
  access.viewer(db, user, group_id).permit(:give_roles)
  if not db.is_member(group_id, person_id) { fail calls.not_found("They aren't in the group.") }
  was_host = db.is_host(group_id, person_id)
  db.memberships.put((group_id, person_id), role)
  check_has_host(db, tx.members, group_id, was_host)
}

export mutation remove(user: User, edit db: State, edit tx: Tx, group_id: Text, person_id: Text) {
  claim if succeeds { not db.is_member(group_id, person_id) }

  host = access.viewer(db, user, group_id)
  host.permit(:remove_members)

  // Otherwise they could come straight back. That goes for someone who has only just left, too.
  invitations.renew(edit db, edit tx, host)

  // A host who removes themselves is only leaving.
  if person_id != host.id and access.open_round(db, host) is some(round) {
    thrown_out.record(edit db, host, round, person_id, :removed, tx.now)
  }

  take_out(edit db, tx.members, host, person_id, tx.now)
}

// What someone was told when they chose to leave.
pub data Departure { closes_group: Bool }

export mutation leave(
  user: User,
  edit db: State,
  edit tx: Tx,
  group_id: Text,
  seen: Seen<Departure>,
) {
  claim if succeeds { not db.is_member(group_id, user.id) }
  claim if succeeds { seen.value.closes_group == (db.member_count(group_id) == 0) }

  // Disabled hosts don't trap an ordinary member in the group. They only have to wait while their
  // ballot is being drawn.
  spec is_being_drawn =
    (old db).round_in(group_id) is some(hat) and hat.is_due(old tx.now) and hat.ballots.has(user.id)
  spec is_ordinary =
    (old db).is_member(group_id, user.id) and not (old db).is_host(group_id, user.id)
  claim if is_ordinary
      and not is_being_drawn
      and (old db).host_count(group_id) > 0
      and (old db).member_count(group_id) > 1 {
    succeeds != seen.value.closes_group
  }

  viewer = access.viewer(db, user, group_id)
  take_out(edit db, tx.members, viewer, user.id, tx.now)
  seen.check_unchanged(
    Departure { closes_group: db.member_count(group_id) == 0 },
    message: "The group's members have just changed, so you haven't left. Check them, and try again.",
  )
}

// Ends someone's membership, and takes their ballot out of the open round.
fn take_out(edit db: State, accounts: Members, viewer: Viewer, person_id: Str, now: Moment) {
  claim not db.is_member(viewer.group_id, person_id)

  // The proofs of `State.rules` go by these claims, so a new rule about rounds may need one more.
  claim db.memberships.differs_only_at(old db.memberships, (viewer.group_id, person_id))
  claim db.open_rounds.differs_only_at(old db.open_rounds, viewer.group_id)
  claim if succeeds and (old db).round_in(viewer.group_id)?.is_due(now) == true {
    identical(db.open_rounds, old db.open_rounds)
  }

  claim if succeeds {
    match (old db).round_in(viewer.group_id) {
      some(was) => db.round_in(viewer.group_id) is some(updated)
        and updated.id == was.id
        and updated.question == was.question
        and updated.deadline == was.deadline
        and not updated.ballots.has(person_id)
        and (every voter, _ in was.ballots { voter == person_id or updated.ballots.has(voter) })
        and identical(updated.options, was.options)
        and round_rules.casts_only_own_ballot(was, updated, db, viewer.group_id, viewer.id)
        and round_rules.keeps_members_ballots(was, updated, db, viewer.group_id, viewer.id)
      none => identical(db.open_rounds, old db.open_rounds)
    }
  }

  was_host = db.is_host(viewer.group_id, person_id)
  db.memberships.remove((viewer.group_id, person_id))
  db.codes_given.remove((viewer.group_id, person_id))
  check_has_host(db, accounts, viewer.group_id, was_host)
  var round = access.open_round(db, viewer) else return
  if not round.ballots.has(person_id) { return }
  round.check_not_due(now)
  spec was = round
  round.take_back(person_id)
  prove round_rules.casts_only_own_ballot(was, round, db, viewer.group_id, viewer.id)
  prove round_rules.keeps_members_ballots(was, round, db, viewer.group_id, viewer.id)
  db.put_round(viewer.group_id, round)
}

// Call this after changing someone's membership, which is undone if it fails. An ordinary member
// may leave even though every host is disabled.
fn check_has_host(db: State, accounts: Members, group_id: Str, was_host: Bool) {
  lacks_host =
    db.host_count(group_id) == 0 or (was_host and not db.has_working_host(group_id, accounts))
  if lacks_host and db.member_count(group_id) > 0 {
    fail calls.invalid("The group needs a host who can sign in. Make someone else a host first.")
  }
}
