// A group's main screen, which shows its open round.
import ../../src/groups
import ../../src/memberships
import ../../src/rounds
import ./group_layout { GroupLayout }
import ./open_round { OpenRound }
import ./round_forms { NewRoundForm }

view HatScreen(group_id: Text) at "/groups/{group_id}" in GroupLayout {
  live group = await Server.groups.one(group_id)
  live members = await Server.memberships.list(group_id)
  live current = await Server.rounds.current(group_id)

  if @current is some(round) {
    <OpenRound key={round.id} group={@group} round={round} members={@members}/>
  } else {
    <hgroup>
      <h1>"The hat is empty"</h1>
      <p>"In each round, everyone suggests options and casts one ballot. Then a host draws."</p>
    </hgroup>
    if @group.is_host {
      <NewRoundForm group_id={group_id}/>
    } else {
      <p class="empty">"When a host opens a round, it will appear here."</p>
    }
  }
  if @group.member_count == 1 {
    <p class="alert">
      <span>
        "It's just you so far. " <a href="/groups/{group_id}/members">"Invite the others"</a> "."
      </span>
    </p>
  }
}
