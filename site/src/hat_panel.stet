// How full the hat is, and who has yet to vote.
import locale
import ../../src/memberships { Member }
import ../../src/tally { Tally }

pub view HatPanel(round: Tally, members: List<Member>) {
  live waiting = members.filter(member => not has_voted(round, member))

  <aside class="card stage">
    <h2 role="status">"{round.ballot_count.with_noun("ballot", "ballots")} in the hat"</h2>
    <p class="muted">{describe_waiting(@waiting)}</p>
  </aside>
}

fn has_voted(round: Tally, member: Member) -> Bool {
  round.options.any(option => option.voters.any(voter => voter.id == member.id))
}

fn describe_waiting(waiting: [Member]) -> Text {
  if waiting.is_empty() { return "Everyone has voted." }
  names = waiting.map(member => if member.is_me { Text("you") } else { member.name })
  "Still to vote: {locale.list(names)}."
}
