// One member of a group, with a menu for its hosts.
import avatar { Avatar }
import icons { Icon }
import widgets/dialog
import widgets/menus
import ../../src/groups { GroupSummary }
import ../../src/memberships { Member }

pub view MemberRow(group: GroupSummary, member: Member, is_disabled: Bool) {
  <li>
    <Avatar name={member.name}/>
    <p class="member">
      {member.name}
      if member.is_me { <span class="muted">" (you)"</span> }
      if member.is_host { " " <span class="badge primary">"Host"</span> }
      if is_disabled { " " <span class="badge warning">"Disabled"</span> }
    </p>
    if group.is_host { <MemberMenu group_id={group.id} member={member}/> }
  </li>
}

view MemberMenu(group_id: Text, member: Member) {
  fn remove() {
    is_sure = await dialog.confirm(
      "Remove {member.name}?",
      detail: "Their ballot will leave the hat, and the invitation link will be replaced. Past results stay. The history will show any ballot thrown out.",
      accept: "Remove",
      is_destructive: true,
    )
    if is_sure { await Server.memberships.remove(group_id, member.id) }
  }

  <menus.Menu class="ghost icon end" aria-label="Manage {member.name}">
    view label() { <Icon name={icons.ellipsis}/> }
    if member.is_host {
      <menus.MenuItem on.click={await Server.memberships.set_role(group_id, member.id, :member)}>
        "Make an ordinary member"
      </menus.MenuItem>
    } else {
      <menus.MenuItem on.click={await Server.memberships.set_role(group_id, member.id, :host)}>
        "Make a host"
      </menus.MenuItem>
    }
    if not member.is_me {
      <menus.MenuItem on.click={await remove()}>"Remove from the group"</menus.MenuItem>
    }
  </menus.Menu>
}
