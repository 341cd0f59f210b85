// Goes around a group's screens, and keeps them up to date with what the other members do.
import icons { Icon }
import router
import widgets/dialog
import widgets/toasts
import ../../src/account
import ../../src/groups
import ./layout { AccountButtons, Layout, Logo }

pub view GroupLayout(group_id: Text, children: view()) at "/groups/{group_id}" in Layout {
  live name = await Server.account.my_name()
  live group = await Server.groups.one(group_id)
  live section = router.segments().get(2) else ""

  task live { await Server.follow_changes() }

  <title>{@group.name}</title>
  <div class="shell">
    <header>
      <a class="brand" href="/" title="All your groups"><Logo/><span>{@group.name}</span></a>
      <nav>
        <a href="/groups/{group_id}" aria-current={if @section == "" { "page" }}>
          <Icon name={icons.vote}/>
          "The hat"
        </a>
        <a href="/groups/{group_id}/history" aria-current={if @section == "history" { "page" }}>
          <Icon name={icons.scale}/>
          "History"
        </a>
        <a href="/groups/{group_id}/members" aria-current={if @section == "members" { "page" }}>
          <Icon name={icons.users}/>
          "Members"
        </a>
        <a href="/"><Icon name={icons.layout_grid}/>"All groups"</a>
      </nav>
      <AccountButtons name={@name}/>
    </header>
    <main class="flow">children()</main>
  </div>
  <dialog.ConfirmDialog/>
  <toasts.ToastList/>
}
