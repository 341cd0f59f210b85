// The rules about groups and their members, which `State.rules` holds every change to. Each
// compares the State before a change with the State after it. `actor` is whoever made the change.
import ./state { State }

pub fn only_hosts_change_groups(before: State, after: State, actor: Str) -> Bool {
  after.groups.all_changes(before.groups, (id, old_group, new_group) => {
    new_group?.owner == id and (old_group is none or before.is_host(id, actor))
  })
}

// Without being a host, someone can only found a group, join one as a plain member, or leave.
pub fn only_hosts_manage_members(before: State, after: State, actor: Str) -> Bool {
  after.memberships.all_changes(before.memberships, (key, _, new_role) => {
    (group_id, person_id) = key
    is_founding = not before.groups.has(group_id)
    before.is_host(group_id, actor)
      or (person_id == actor and (new_role != some(:host) or is_founding))
  })
}

pub fn groups_keep_a_host(before: State, after: State) -> Bool {
  after.memberships.all_changes(before.memberships, (key, _, _) => {
    (group_id, _) = key
    after.host_count(group_id) > 0 or after.member_count(group_id) == 0
  })
}
