// A round that's taking ballots.
import icons { Icon }
import widgets/dialog
import widgets/menus
import ../../src/groups { GroupSummary }
import ../../src/rounds
import ../../src/tally { Tally }
import ./round_forms { RewordDialog }

pub view OpenRound(group: GroupSummary, round: Tally) {
  <header>
    <hgroup>
      <p class="eyebrow">"Voting is open"</p>
      <h1>{round.question}</h1>
    </hgroup>
    if group.is_host { <HostMenu group_id={group.id} round={round}/> }
  </header>
}

view HostMenu(group_id: Text, round: Tally) {
  var is_rewording = false

  fn call_off() {
    is_sure = await dialog.confirm(
      "Call off this round?",
      detail: "Its options and ballots will be thrown away, and it won't be in the history.",
      accept: "Call it off",
      is_destructive: true,
    )
    if is_sure { await Server.rounds.call_off(group_id, round.id) }
  }

  <menus.Menu class="ghost icon" aria-label="Manage this round">
    view label() { <Icon name={icons.ellipsis}/> }
    <menus.MenuItem on.click={@is_rewording = true}>"Reword the question"</menus.MenuItem>
    <menus.MenuItem on.click={await call_off()}>"Call off the round"</menus.MenuItem>
  </menus.Menu>
  if @is_rewording {
    <RewordDialog group_id={group_id} round={round} on.close={@is_rewording = false}/>
  }
}
