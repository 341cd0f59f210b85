// A round that's taking ballots.
import calls { Seen }
import icons { Icon }
import widgets/dialog
import widgets/menus
import ../../src/ballots
import ../../src/deadlines { LastRound }
import ../../src/groups { GroupSummary }
import ../../src/memberships { Member }
import ../../src/options
import ../../src/rounds
import ../../src/tally { Contender, HatCount, Tally }
import ./deadline_forms { PostponeDialog }
import ./deadline_line { DeadlineLine, deadline_text }
import ./hat_panel { HatPanel }
import ./option_card { OptionCard }
import ./round_forms { RewordDialog }
import ./schedule_dialog { ScheduleDialog }
import ./suggest_form { SuggestForm }

pub view OpenRound(group: GroupSummary, round: Tally, members: List<Member>) {
  <header>
    <hgroup>
      <p class="eyebrow">"Voting is open"</p>
      <h1>{round.question}</h1>
      if round.deadline is some(deadline) { <DeadlineLine round={round} deadline={deadline}/> }
    </hgroup>
    if group.is_host { <HostMenu group_id={group.id} round={round}/> }
  </header>
  <div class="round">
    <div class="stack">
      <OptionList group_id={group.id} round={round}/>
      <SuggestForm group_id={group.id} round_id={round.id}/>
    </div>
    <HatPanel group={group} round={round} members={members}/>
  </div>
}

view OptionList(group_id: Text, round: Tally) {
  if round.options.is_empty() {
    <p class="empty">"There's nothing to vote for yet. Suggest the first option."</p>
  } else {
    <ul class="options">
      for position, option in round.options {
        <OptionCard
          option={option}
          position={position}
          total={round.ballot_count}
          is_marked={option.is_my_choice}
        >
          <OptionButtons group_id={group_id} round_id={round.id} option={option}/>
        </OptionCard>
      }
    </ul>
  }
}

view OptionButtons(group_id: Text, round_id: Text, option: Contender) {
  if option.may_withdraw {
    <button
      class="ghost small"
      aria-label="Withdraw {option.name}"
      on.click={await Server.options.withdraw(group_id, round_id, option.name)}
    >
      "Withdraw"
    </button>
  }
  if option.is_my_choice {
    <button
      class="ghost small"
      aria-label="Take back your ballot"
      on.click={await Server.ballots.take_back(group_id, round_id)}
    >
      "Take back"
    </button>
  }

  // This button stays once it's pressed, so that it keeps the focus.
  <button
    class.primary={option.is_my_choice}
    aria-label="{if option.is_my_choice { "Voted" } else { "Vote" }} for {option.name}"
    on.click={await Server.ballots.cast(group_id, round_id, option.name)}
  >
    if option.is_my_choice { <Icon name={icons.check}/> "Voted" } else { "Vote" }
  </button>
}

view HostMenu(group_id: Text, round: Tally) {
  var is_rewording = false
  var is_postponing = false
  var is_rescheduling = false

  fn call_off() {
    hat = HatCount { round_id: round.id, ballots: round.ballot_count }
    ballots_lost = hat.ballots.with_noun("ballot", "ballots")
    warning = if round.repeats { " This also ends the weekly repeat." } else { "" }
    is_sure = await dialog.confirm(
      "Call off this round?",
      detail: "Its options and {ballots_lost} will be thrown away. The history will show any ballot thrown out.{warning}",
      accept: "Call it off",
      is_destructive: true,
    )

    // allow(unchecked-edit): this is what the dialog said, which a refresh doesn't change.
    if is_sure { await Server.rounds.call_off(group_id, Seen.of(hat)) }
  }

  fn stop_repeat(deadline: Moment) {
    last = LastRound { id: round.id, deadline }
    is_sure = await dialog.confirm(
      "Stop the weekly repeat?",
      detail: "This round stays open until {deadline_text(last.deadline)}, and no other will follow it.",
      accept: "Stop it",
      is_destructive: true,
    )

    // allow(unchecked-edit): this is what the dialog said, which a refresh doesn't change.
    if is_sure { await Server.deadlines.stop_repeat(group_id, Seen.of(last)) }
  }

  <menus.Menu class="ghost icon" aria-label="Manage this round">
    view label() { <Icon name={icons.ellipsis}/> }
    <menus.MenuItem on.click={@is_rewording = true}>"Reword the question"</menus.MenuItem>
    if round.deadline is some(deadline) {
      <menus.MenuItem on.click={@is_postponing = true}>"Postpone the deadline"</menus.MenuItem>
      if round.repeats {
        <menus.MenuItem on.click={@is_rescheduling = true}>"Change the schedule"</menus.MenuItem>
        <menus.MenuItem on.click={await stop_repeat(deadline)}>"Stop the repeat"</menus.MenuItem>
      }
    }
    <menus.MenuItem on.click={await call_off()}>"Call off the round"</menus.MenuItem>
  </menus.Menu>
  if @is_rewording {
    <RewordDialog group_id={group_id} round={round} on.close={@is_rewording = false}/>
  }
  if @is_postponing and round.deadline is some(deadline) {
    <PostponeDialog
      group_id={group_id}
      round_id={round.id}
      deadline={deadline}
      repeats={round.repeats}
      on.close={@is_postponing = false}
    />
  }
  if @is_rescheduling and round.schedule is some(schedule) and round.deadline is some(deadline) {
    <ScheduleDialog
      group_id={group_id}
      round_id={round.id}
      schedule={schedule}
      deadline={deadline}
      on.close={@is_rescheduling = false}
    />
  }
}
