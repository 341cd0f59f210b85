// A group's main screen, which shows its open round, its latest result, or both.
import locale
import ../../src/deadlines
import ../../src/draws
import ../../src/groups { GroupSummary }
import ../../src/memberships
import ../../src/rounds
import ./drawn_round { DrawnRound, LatestResult }
import ./group_layout { GroupLayout }
import ./hat { Hat }
import ./open_round { OpenRound }
import ./round_forms { NewRoundForm, NextRoundButton }

view HatScreen(group_id: Text) at "/groups/{group_id}" in GroupLayout {
  live group = await Server.groups.one(group_id)
  live members = await Server.memberships.list(group_id)
  live current = await Server.rounds.current(group_id)
  live latest = await Server.draws.latest(group_id)
  live empty_round = await Server.deadlines.latest_empty(group_id)
  var watched_id = ""  // the last round that this screen showed while it was open

  // Ids sort by age, so a round that's newer than the latest result wasn't drawn.
  live drawn_id = @latest?.round.id else ""
  live was_called_off =
    @current is none and @watched_id > @drawn_id and @watched_id > (@empty_round?.id else "")
  live is_untimed = @current is some(round) and round.deadline is none

  // A repeat's next round opens as the last is drawn, so it's held back until they've seen that.
  live is_revealing = @latest is some(last) and last.round.id == @watched_id and last.round.repeats
  live open_id = @current?.id

  task note_watched_round {
    restart on @open_id

    id = copy (@open_id else return)
    if @is_revealing {
      Window.scroll("html", 0, 0)
      await sleep(6s)
    }

    @watched_id = id
  }

  if @group.member_count == 1 {
    <div class="alert primary">
      <span>
        "It's just you so far. " <a href="/groups/{group_id}/members">"Invite the others"</a> "."
      </span>
    </div>
  }
  if @was_called_off {
    <div class="alert warning" role="alert">
      "A host called off the round, so nothing was drawn."
    </div>
  } else if @empty_round is some(ended) and ended.id > @drawn_id and not @is_untimed {
    <div class="alert warning" role="alert">
      "Nobody voted by the deadline on {locale.moment_date(ended.deadline)}, so nothing was drawn."
      if ended.ended_repeat and @current is none {
        " That was the third empty round in a row, so the weekly repeat has ended."
        " A host can open a new round."
      }
    </div>
  }
  if @current is some(round) and not @is_revealing {
    if @latest is some(last) and not @is_untimed {
      <LatestResult group_id={group_id} outcome={last}/>
    }
    <OpenRound key={round.id} group={@group} round={round} members={@members}/>
    if @latest is some(last) and @is_untimed {
      <p class="muted">
        "Last time, the hat chose "
        <a href="/groups/{group_id}/history/{last.round.id}">{last.winner}</a>
        "."
      </p>
    }
  } else if @latest is some(outcome) {
    <DrawnRound key={outcome.round.id} outcome={outcome} is_fresh={outcome.round.id == @watched_id}>
      if @group.is_host and @current is none {
        <NextRoundButton group_id={group_id} last={outcome}/>
      }
    </DrawnRound>
  } else {
    <FirstRound group={@group}/>
  }
}

view FirstRound(group: GroupSummary) {
  <h1>"The hat is empty"</h1>
  <div class="round">
    if group.is_host {
      <div class="card"><NewRoundForm group_id={group.id}/></div>
    } else {
      <p class="empty">"When a host opens a round, it will appear here."</p>
    }
    <aside class="card stage">
      <Hat options={[]}/>
      <p class="muted">
        "Everyone suggests options and casts one ballot. A host draws one at random, and it decides."
      </p>
    </aside>
  </div>
}
