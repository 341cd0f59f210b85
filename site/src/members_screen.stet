// Who is in a group, and what its hosts can do about that.
import unicode
import ../../src/groups
import ../../src/invitations
import ../../src/memberships
import ./group_layout { GroupLayout }
import ./group_settings { GroupSettings }
import ./invitation_card { InvitationCard }
import ./member_row { MemberRow }

view MembersScreen(group_id: Text) at "/groups/{group_id}/members" in GroupLayout {
  live group = await Server.groups.one(group_id)
  live members = await Server.memberships.list(group_id)
  live disabled_ids = await Server.memberships.disabled(group_id)
  live code = await Server.invitations.current_code(group_id)

  <title>"Members"</title>
  <h1>{@members.size.with_noun("member", "members")}</h1>
  <div class="columns">
    <ul class="list">
      for member in @members.sorted_by(it => unicode.lower(it.name)) {
        <MemberRow group={@group} member={member} is_disabled={@disabled_ids.has(member.id)}/>
      }
    </ul>
    <div class="stack">
      if @code is some(code) { <InvitationCard group_id={group_id} code={code}/> }
      <GroupSettings group={@group}/>
    </div>
  </div>
}
