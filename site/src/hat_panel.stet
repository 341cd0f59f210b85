// How full the hat is, who has yet to vote, and the host's button to draw.
import icons { Icon }
import locale
import ../../src/groups { GroupSummary }
import ../../src/memberships { Member }
import ../../src/tally { Tally }
import ./draw_dialog { DrawDialog }
import ./hat { Hat }

pub view HatPanel(group: GroupSummary, round: Tally, members: List<Member>) {
  var is_confirming = false
  live waiting = describe_waiting(members.filter(member => not has_voted(round, member)))
  live reason_to_wait = why_not_yet(round, members)
  live hosts = members.filter(member => member.is_host).map(member => member.name)

  <aside class="card stage">
    <Hat options={round.options}/>
    <h2 aria-live="polite">"{round.ballot_count.with_noun("ballot", "ballots")} in the hat"</h2>
    <p class="muted">{@waiting}</p>
    if group.is_host {
      <button
        class="primary"
        disabled={round.ballot_count == 0 or @reason_to_wait is not none}
        on.click={@is_confirming = true}
      >
        <Icon name={icons.sparkles}/>
        "Draw a ballot"
      </button>
      if @reason_to_wait is some(reason) { <small class="muted">{reason}</small> }
    } else if round.deadline is not none {
      <small class="muted">"One will be drawn at random at the deadline."</small>
    } else {
      <small class="muted">"{locale.list(@hosts, :disjunction)} will draw one at random."</small>
    }
  </aside>
  if @is_confirming {
    <DrawDialog
      group_id={group.id}
      round={round}
      waiting={@waiting}
      on.close={@is_confirming = false}
    />
  }
}

// Why a host can't draw before the deadline, if they can't.
fn why_not_yet(round: Tally, members: [Member]) -> Text? {
  if round.repeats { return "A round that repeats is only drawn at its deadline." }
  if round.deadline is none or members.all(member => has_voted(round, member)) { return none }
  "Not everyone has voted, so this round can't be drawn before its deadline."
}

fn has_voted(round: Tally, member: Member) -> Bool {
  round.options.any(option => option.voters.any(voter => voter.id == member.id))
}

fn describe_waiting(waiting: [Member]) -> Text {
  if waiting.is_empty() { return "Everyone has voted." }
  names = waiting.map(member => if member.is_me { Text("you") } else { member.name })
  "Still to vote: {locale.list(names)}."
}
