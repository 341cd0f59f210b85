// The link that a host sends to the people they want in the group.
import browser { window }
import icons { Icon }
import widgets/dialog
import widgets/toasts
import ../../src/invitations

pub view InvitationCard(group_id: Text, code: Text) {
  var origin = ""
  live link = "{@origin}/join/{group_id}/{code}"

  // The server draws this view too, and it has no browser to ask.
  task find_origin { @origin = window.location.origin }

  fn copy_link() {
    if await Clipboard.write(@link) {
      toasts.show("The link has been copied.", kind: :success)
    } else {
      toasts.show("The browser wouldn't copy it. Select the link, and copy that.", kind: :warning)
    }
  }

  fn replace_link() {
    detail = "The old link will stop working. Everyone who has joined stays in the group."
    if await dialog.confirm("Replace the link?", detail: detail, accept: "Replace") {
      await Server.invitations.replace_code(group_id)
    }
  }

  <div class="card stack">
    <h2>"Invite people"</h2>
    <p class="muted">"Anyone who has this link can join and vote, so keep it within the group."</p>
    <input aria-label="Invitation link" readonly value={@link} data-never-store=""/>
    <div class="row">
      <button on.click={await copy_link()}><Icon name={icons.link}/>"Copy link"</button>
      <button class="ghost" on.click={await replace_link()}>"Replace link"</button>
    </div>
  </div>
}
