// A group's main screen, which shows its open round, its latest result, or both.
import ../../src/deadlines
import ../../src/draws { Outcome }
import ../../src/groups { GroupSummary }
import ../../src/memberships { Member }
import ../../src/rounds
import ../../src/tally { Tally }
import ./drawn_round { DrawnRound, LatestResult }
import ./group_layout { GroupLayout }
import ./hat { Hat }
import ./hat_notice { HatNotice, choose_notice }
import ./open_round { OpenRound }
import ./round_forms { NewRoundForm, NextRoundButton }
import ./round_watch { round_watch }

view HatScreen(group_id: Text) at "/groups/{group_id}" in GroupLayout {
  live group = await Server.groups.one(group_id)
  live members = await Server.memberships.list(group_id)
  live current = await Server.rounds.current(group_id)
  live latest = await Server.draws.latest(group_id)
  live latest_empty = await Server.deadlines.latest_empty(group_id)
  live watch = round_watch(@current?.id, @latest)
  live notice = choose_notice(@current, @latest, @latest_empty, @watch.watched_id)

  if @group.member_count == 1 {
    <div class="alert primary">
      <span>
        "It's just you so far. " <a href="/groups/{group_id}/members">"Invite the others"</a> "."
      </span>
    </div>
  }
  if @notice is some(notice) { <HatNotice notice={notice}/> }
  if @current is some(round) and not @watch.holds_back_next_round {
    <Voting group={@group} round={round} members={@members} latest={@latest}/>
  } else if @latest is some(outcome) {
    <DrawnRound key={outcome.round.id} outcome={outcome} is_fresh={@watch.saw_latest_draw}>
      if @group.is_host and @current is none {
        <NextRoundButton group_id={group_id} last={outcome}/>
      }
    </DrawnRound>
  } else {
    <EmptyHat group={@group}/>
  }
}

// The open round, with the latest result. A round that has a deadline may have opened by itself,
// before anyone saw that result, so the result goes first. Any other was opened by a host who had
// it on their screen, so one line at the end is enough.
view Voting(group: GroupSummary, round: Tally, members: List<Member>, latest: read Outcome?) {
  if round.deadline is not none and latest is some(outcome) {
    <LatestResult group_id={group.id} outcome={outcome}/>
  }
  <OpenRound key={round.id} group={group} round={round} members={members}/>
  if round.deadline is none and latest is some(outcome) {
    <p class="muted">
      "Last time, the hat chose "
      <a href="/groups/{group.id}/history/{outcome.round.id}">{outcome.winner}</a>
      "."
    </p>
  }
}

// For a group that has no open round and no result, though it may have had rounds that weren't
// drawn.
view EmptyHat(group: GroupSummary) {
  <h1>"The hat is empty"</h1>
  <div class="round">
    if group.is_host {
      <div class="card"><NewRoundForm group_id={group.id}/></div>
    } else {
      <p class="empty">"When a host opens a round, it will appear here."</p>
    }
    <aside class="card stage">
      <Hat options={[]}/>
      <p class="muted">
        "Everyone suggests options and casts one ballot. A host draws one at random, and it decides."
      </p>
    </aside>
  </div>
}
