// The first screen: someone's groups, and a form to start another.
import router
import ../../src/groups { GroupSummary }
import ./layout { AccountLayout, Field }

view GroupsScreen() at "/" in AccountLayout {
  live my_groups = await Server.groups.mine()

  <title>"Your groups"</title>
  <h1>"Your groups"</h1>
  if @my_groups.is_empty() {
    <p class="empty">
      "You aren't in a group yet. Start one below, or open the link that a host has sent you."
    </p>
  } else {
    <div class="stack">
      for group in @my_groups { <GroupCard group={group}/> }
    </div>
  }
  <section>
    <h2>"Something new to choose together?"</h2>
    <form
      class="inline-form"
      on.submit={
        id = await Server.groups.start(form)
        router.push("/groups/{id}")
      }
    >
      <Field
        label="Group name"
        name="name"
        placeholder="Friday Game Night"
        required
        autocomplete="off"
      />
      <button class="primary">"Start a group"</button>
    </form>
  </section>
}

view GroupCard(group: GroupSummary) {
  <a class="card group-card" href="/groups/{group.id}" aria-label={group.name}>
    <h2>{group.name}</h2>
    <small class="muted">
      {group.member_count.with_noun("member", "members")}
      if group.is_host { " · You're a host" }
    </small>
  </a>
}
