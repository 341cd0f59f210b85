// A table of voters or of options, which sets each one's wins beside what the odds said.
import fields
import locale
import extra/data_table
import ../../share/fairness { Score }
import ../../src/history { Standing }

data Line { id: Text, name: Text, score: Score, luck: F64, thrown_out: Int }

Line is fields.Fields

pub view StandingsTable(
  standings: List<Standing>,
  subject: Str,
  wins_label: Str,
  is_by_member: Bool = false,
) {
  live lines = standings.map(to_line)
  live scale = @lines.map(line => max(line.score.wins, line.score.most_usual)).max() else 0
  live columns = [
    data_table.column("name", subject, cell_class: "name"),
    data_table.column("score.rounds", "Rounds", numeric: true, cell_class: "rounds"),
    data_table.column("score.wins", wins_label, numeric: true, cell_class: "won"),
    data_table.column("score.expected", "The odds said", numeric: true, cell_class: "odds"),
    data_table.column(
      "gauge",
      "Compared",
      sortable: false,
      cell_class: "compared",
      has_data: false,
    ),
    data_table.column("luck", "Luck", numeric: true, cell_class: "luck"),
    data_table.column(
      "thrown_out",
      "Thrown out",
      hidden: not is_by_member,
      numeric: true,
      cell_class: "thrown-out",
    ),
  ]
  live table = data_table.table(@lines, line => line.id, @columns, default_sort: "-score.wins")

  <data_table.Table
    table={@table}
    label="Wins and odds"
    empty="Nothing has been drawn yet."
    class={if is_by_member { "by-member" }}
  >
    view cell(line, field) {
      match field {
        "score.expected" => "{locale.number(line.score.rounded_expected(), decimals: 1)}"
        "gauge" => <Gauge score={line.score} scale={max(@scale, 1)}/>
        "luck" => <LuckFigure score={line.score}/>
        else => "{@table.cell_text(line, field)}"
      }
    }
  </data_table.Table>
  if @table.page_count > 1 { <data_table.Footer table={@table}/> }
  <p class="row legend muted">
    <span><i class="wins"></i>{wins_label}</span>
    <span><i class="expected"></i>"The odds said"</span>
    <span><i class="usual"></i>"Where luck lands at least nine times in ten"</span>
  </p>
}

fn to_line(standing: Standing) -> Line {
  score = fairness.final_score(standing.chances)
  Line {
    id: standing.id,
    name: standing.name,
    score,
    luck: score.luck(),
    thrown_out: standing.thrown_out,
  }
}

// `scale` is the number of wins that fills it.
view Gauge(score: Score, scale: Int) {
  fn length(wins: F64) -> Text { "{(100.0 * wins / F64(scale)).to_fixed(1)}%" }

  <svg
    class="gauge"
    role="img"
    aria-label="From {score.fewest_usual} to {score.most_usual} would be usual"
  >
    <rect
      class="usual"
      x={length(F64(score.fewest_usual))}
      width={length(F64(score.most_usual - score.fewest_usual))}
      y="3"
      height="18"
      rx="4"
    />
    <rect class="wins" width={length(F64(score.wins))} y="8" height="8" rx="2"/>
    <rect class="expected" x={length(score.expected)} width="3" height="24" rx="1.5"/>
  </svg>
}

view LuckFigure(score: Score) {
  <span>
    match score.verdict() {
      :lucky => <span class="badge success">"Lucky"</span>
      :unlucky => <span class="badge warning">"Unlucky"</span>
      :ordinary => {}
    }
    " {signed(score.luck())}"
  </span>
}

fn signed(number: F64) -> Text {
  size = locale.number(number.abs(), decimals: 1)
  if number > 0.0 { "+{size}" } else if number < 0.0 { "−{size}" } else { size }
}
