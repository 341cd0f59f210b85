// The first screen: someone's groups, and a form to start another.
import router
import widgets/relative_time { RelativeTime }
import ../../src/groups { Activity, GroupSummary }
import ./layout { AccountLayout, Field }

view GroupsScreen() at "/" in AccountLayout {
  live my_groups = await Server.groups.mine()

  <title>"Your groups"</title>
  <h1>"Your groups"</h1>
  if @my_groups.is_empty() {
    <p class="empty">
      "You aren't in a group yet. Start one below, or open the link that a host has sent you."
    </p>
  } else {
    <div class="stack">
      for listed in @my_groups key listed.group.id {
        <GroupCard group={listed.group} activity={listed.activity}/>
      }
    </div>
  }
  <section>
    <h2>"Something new to choose together?"</h2>
    <form
      class="inline-form"
      on.submit={
        id = await Server.groups.start(form)
        router.push("/groups/{id}")
      }
    >
      <Field
        label="Group name"
        name="name"
        placeholder="Friday Game Night"
        required
        autocomplete="off"
      />
      <button class="primary">"Start a group"</button>
    </form>
  </section>
}

view GroupCard(group: GroupSummary, activity: Activity) {
  <a class="card group-card" href="/groups/{group.id}">
    <div class="row">
      <h2>{group.name}</h2>
      if activity is :voting(_, has_voted) {
        if has_voted {
          <span class="badge success end">"You've voted"</span>
        } else {
          <span class="badge warning end">"Needs your ballot"</span>
        }
      }
    </div>
    <p>
      match activity {
        :unstarted => "No rounds yet."
        :voting(question, _) => "{question}"
        :decided(winner, drawn_at) => {
          "The hat chose "
          <strong>{winner}</strong>
          " · "
          <RelativeTime at={drawn_at} is_past={true}/>
        }
      }
    </p>
    <small class="muted">
      {group.member_count.with_noun("member", "members")}
      if group.is_host { " · You're a host" }
    </small>
  </a>
}
