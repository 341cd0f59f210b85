// The rules about groups and their members, which `State.rules` holds every change to. Each
// compares the State before a change with the State after it. `actor` is whoever made the change.
import server/members { Members }
import ./rule_helpers { inside }
import ./state { State }

pub fn only_hosts_change_groups(before: State, after: State, actor: Str) -> Bool {
  after.groups.all_changes(before.groups, (id, old_group, new_group) => {
    new_group?.owner == id and (old_group is none or before.is_host(id, actor))
  })
}

// Without being a host, someone can only found a group, join one as a plain member, or leave.
pub fn only_hosts_manage_members(before: State, after: State, actor: Str) -> Bool {
  after.memberships.all_changes(before.memberships, (key, _, new_role) => {
    (group_id, person_id) = key
    is_founding = not before.groups.has(group_id)
    before.is_host(group_id, actor)
      or (person_id == actor and (new_role != some(:host) or is_founding))
  })
}

// Not even a host adds someone else, and a group that everyone has left takes nobody.
pub fn joining_takes_the_code(before: State, after: State, actor: Str) -> Bool {
  after.memberships.all_changes(before.memberships, (key, old_role, _) => {
    (group_id, person_id) = key
    if old_role is not none { return true }
    if person_id != actor { return false }
    if not before.groups.has(group_id) { return after.groups.has(group_id) }
    group = inside(before.groups.get(group_id), group_id) else return false
    inside(after.codes_given.get(key), group_id) == group.invitation_code
      and before.host_count(group_id) > 0
  })
}

pub fn removal_replaces_the_code(before: State, after: State, actor: Str) -> Bool {
  after.memberships.all_changes(before.memberships, (key, _, new_role) => {
    (group_id, person_id) = key
    if new_role is not none or person_id == actor { return true }
    was = inside(before.groups.get(group_id), group_id)
    inside(after.groups.get(group_id), group_id)?.invitation_code != was?.invitation_code
  })
}

pub fn groups_keep_a_host(before: State, after: State) -> Bool {
  after.memberships.all_changes(before.memberships, (key, _, _) => {
    (group_id, _) = key
    after.host_count(group_id) > 0 or after.member_count(group_id) == 0
  })
}

// Staff may disable a group's last host, so this asks nothing of a change that keeps every host.
pub fn lost_hosts_leave_a_working_one(before: State, after: State, accounts: Members) -> Bool {
  after.memberships.all_changes(before.memberships, (key, old_role, new_role) => {
    (group_id, _) = key
    if old_role != some(:host) or new_role == some(:host) { return true }
    after.has_working_host(group_id, accounts) or after.member_count(group_id) == 0
  })
}
