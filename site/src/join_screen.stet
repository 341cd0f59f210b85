// Where an invitation link leads.
import router
import ../../src/invitations
import ./layout { AccountLayout }

view JoinScreen(group_id: Text, code: Text) at "/join/{group_id}/{code}" in AccountLayout {
  live invitation = await Server.invitations.preview(group_id, code)

  <title>"You're invited"</title>
  <div class="card stack invitation">
    <img src="/hat.svg" alt="" width="96" height="96"/>
    <p class="eyebrow">
      if @invitation.is_member { "You're in" } else { "You're invited to" }
    </p>
    <h1>{@invitation.group_name}</h1>
    <p class="muted">
      "It has {@invitation.member_count.with_noun("member", "members")}. "
      "Everyone puts one ballot in the hat, and one ballot is drawn. The group sees who voted for what."
    </p>
    <button
      class="primary"
      on.click={
        await Server.invitations.accept(group_id, code)
        router.replace("/groups/{group_id}")
      }
    >
      if @invitation.is_member { "Open the group" } else { "Join the group" }
    </button>
  </div>
}
