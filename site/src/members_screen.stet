// Who is in a group, and what its hosts can do about that.
import avatar { Avatar }
import unicode
import ../../src/invitations
import ../../src/memberships { Member }
import ./group_layout { GroupLayout }
import ./invitation_card { InvitationCard }

view MembersScreen(group_id: Text) at "/groups/{group_id}/members" in GroupLayout {
  live members = await Server.memberships.list(group_id)
  live code = await Server.invitations.current_code(group_id)

  <title>"Members"</title>
  <h1>{@members.size.with_noun("member", "members")}</h1>
  <div class="columns">
    <ul class="list wide">
      for member in @members.sorted_by(it => unicode.lower(it.name)) {
        <MemberRow member={member}/>
      }
    </ul>
    <div class="stack">
      if @code is some(code) { <InvitationCard group_id={group_id} code={code}/> }
    </div>
  </div>
}

view MemberRow(member: Member) {
  <li>
    <Avatar name={member.name}/>
    <p class="member">
      {member.name}
      if member.is_me { <span class="muted">" (you)"</span> }
      if member.is_host { " " <span class="badge primary">"Host"</span> }
    </p>
  </li>
}
