// The list of a group's drawn rounds, and the screen for one of them.
import locale
import extra/data_table
import ../../src/draws
import ../../src/history { PastRound }
import ./drawn_round { DrawnRound }
import ./group_layout { GroupLayout }

pub view PastRounds(group_id: Text, rounds: List<PastRound>) {
  live columns = [
    data_table.column("winner", "Winner"),
    data_table.column("question", "Question"),
    data_table.column("odds", "Its odds", sortable: false, has_data: false),
    data_table.column("drawn_voter", "Whose ballot"),
    data_table.column("my_choice", "Your vote"),
    data_table.column("drawn_at", "Drawn", searchable: false),
  ]
  live table = data_table.table(rounds, round => round.id, @columns, default_sort: "-drawn_at")

  <data_table.Search table={@table} label="Search the rounds"/>
  <data_table.Table table={@table} label="Past rounds" empty="Nothing has been drawn yet.">
    view cell(round, field) {
      match field {
        "winner" => <a class="row-link" href="/groups/{group_id}/history/{round.id}">
          {round.winner}
        </a>
        "odds" => "{round.odds.ballots} in {round.odds.total}"
        "my_choice" => <OwnVote round={round}/>
        "drawn_at" => "{locale.moment_date(round.drawn_at)}"
        else => "{@table.cell_text(round, field)}"
      }
    }
  </data_table.Table>
  <data_table.Footer table={@table}/>
}

view OwnVote(round: PastRound) {
  match round.my_choice {
    some(choice) if choice == round.winner => <span class="success">"✓ {choice}"</span>
    some(choice) => "{choice}"
    none => <span class="muted">"Didn't vote"</span>
  }
}

view PastRoundScreen(
  group_id: Text,
  round_id: Text,
) at "/groups/{group_id}/history/{round_id}" in GroupLayout {
  live outcome = await Server.draws.one(group_id, round_id)

  <title>{@outcome.round.question}</title>
  <DrawnRound outcome={@outcome}>
    <a class="button" href="/groups/{group_id}/history?by=rounds">"All rounds"</a>
  </DrawnRound>
}
