// Compares how often each member got their choice with how often the odds said they should have.
import widgets/tabs
import ../../src/history
import ./group_layout { GroupLayout }
import ./luck_chart { LuckChart }
import ./past_rounds { PastRounds }
import ./standings_table { StandingsTable }
import ./thrown_out_table { ThrownOutTable }

table Section | title: Str {
  members     | "By member"
  options     | "By option"
  rounds      | "Past rounds"
  thrown_out  | "Thrown out"
}

view HistoryScreen(
  group_id: Text,
  edit by: Section = :members,
) at "/groups/{group_id}/history" in GroupLayout {
  live voters = await Server.history.voters(group_id)
  live options = await Server.history.options(group_id)
  live rounds = await Server.history.rounds(group_id)
  live thrown_out = await Server.history.thrown_out(group_id)
  live charted = @voters.filter(voter => not voter.chances.is_empty())

  <title>"History"</title>
  <hgroup>
    <h1>"Has the hat been fair?"</h1>
    <p>
      "Each round adds its odds to what's expected, so three rounds at 1 in 3 should bring one win."
    </p>
  </hgroup>
  if @voters.is_empty() {
    <p class="empty">"Nothing has been drawn or thrown out yet."</p>
  } else {
    <tabs.Tabs
      id="history"
      aria-label="History"
      items={Section.all}
      selected={@by}
      on.select={@by = value}
    >
      view label(section) { {section.title} }
    </tabs.Tabs>
    <tabs.Panel id="history" class="stack">
      match @by {
        :members => <StandingsTable
          standings={@voters}
          subject="Member"
          wins_label="Got their choice"
          is_by_member={true}
        />
        :options => <StandingsTable standings={@options} subject="Option" wins_label="Won"/>
        :rounds => <PastRounds group_id={group_id} rounds={@rounds}/>
        :thrown_out => <ThrownOutTable ballots={@thrown_out}/>
      }
      if @by is :members and not @charted.is_empty() { <LuckChart voters={@charted}/> }
    </tabs.Panel>
  }
}
