// Renaming a group, and leaving it.
import calls { Seen }
import editing { Draft }
import router
import widgets/dialog
import widgets/toasts
import ../../src/groups { GroupSummary }
import ../../src/memberships { Departure }
import ./layout { Field }

pub view GroupSettings(group: GroupSummary) {
  fn leave() {
    departure = Departure { closes_group: group.member_count == 1 }
    detail = if departure.closes_group {
      "You're its last member, so nobody will be able to open it again."
    } else {
      "Your ballot will leave the hat. Your past rounds stay in the group's history."
    }

    if await dialog.confirm(
      "Leave {group.name}?",
      detail: detail,
      accept: "Leave",
      is_destructive: true,
    ) {
      // allow(unchecked-edit): this is what the dialog said, which a refresh doesn't change.
      await Server.memberships.leave(group.id, Seen.of(departure))
      router.push("/")
    }
  }

  <div class="card stack">
    <h2>"This group"</h2>
    <p class="muted">
      "Hosts open the rounds and draw them. A host's ballot counts just as anyone's does."
    </p>
    if group.is_host { <RenameForm group={group}/> }
    <div><button on.click={await leave()}>"Leave the group"</button></div>
  </div>
}

view RenameForm(group: GroupSummary) {
  var draft = Draft.of(group.name)

  <form
    class="inline-form"
    edits={edit @draft}
    key={group.id}
    on.submit={
      await Server.groups.rename(group.id, form)
      toasts.show("The group has been renamed.", kind: :success)
    }
  >
    <Field label="Group name" value={edit @draft} required/>
    <button>"Rename"</button>
  </form>
}
