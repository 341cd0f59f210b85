// One member's wins, round by round, against what the odds said.
import locale
import ../../share/fairness { Score }
import ../../src/history { Standing }

pub view LuckChart(voters: List<Standing>) {
  var chosen_id = (voters.first_where(voter => voter.is_me) else voters[0]).id
  live chosen = voters.first_where(voter => voter.id == @chosen_id)
  live scores = fairness.running_scores(@chosen?.chances else [])

  <div class="card stack">
    <div class="row">
      <h2>"Round by round"</h2>
      <select class="end" aria-label="Whose rounds" value={edit @chosen_id}>
        for voter in voters.sorted_by(it => it.name) {
          <option value={voter.id}>{voter.name}</option>
        }
      </select>
    </div>
    if @scores.last() is some(last) {
      <p class="summary">{summarize(last)}</p>
      <Plot scores={@scores} last={last}/>
      <p class="row legend muted">
        <span><i class="solid"></i>"Wins so far"</span>
        <span><i class="dashed"></i>"What the odds said"</span>
        <span><i class="band"></i>"Where luck lands at least nine times in ten"</span>
      </p>
    }
  </div>
}

fn summarize(score: Score) -> Text {
  expected = locale.number(score.rounded_expected(), decimals: 1)
  verdict = match score.verdict() {
    :lucky => "That's unusually lucky."
    :unlucky => "That's unusually unlucky."
    :ordinary => "That's within ordinary luck."
  }

  "Won {score.wins} of {score.rounds.with_noun("round", "rounds")}, where the odds said {expected}. {verdict}"
}

// The drawing's units are rounds across and wins up. It's stretched to fit, so its labels are HTML.
view Plot(scores: List<Score>, last: Score) {
  live highest = max(max(last.wins, last.most_usual), 1)
  live step = @highest.ceil_div(5)
  live top = (@highest / @step + 1) * @step
  live upper_edge = points(scores, @top, score => F64(score.most_usual))
  live lower_edge = points(scores, @top, score => F64(score.fewest_usual))

  <div class="plot" aria-hidden="true">
    <div class="y-axis">
      for line in reverse 0..=@top / @step { <span>"{line * @step}"</span> }
    </div>
    <svg viewBox="0 0 {last.rounds} {@top}" preserveAspectRatio="none">
      for line in 0..=@top / @step {
        <line x1="0" x2={last.rounds} y1={line * @step} y2={line * @step}/>
      }
      <polygon points={(@upper_edge + @lower_edge.reversed()).join(" ")}/>
      <polyline class="expected" points={points(scores, @top, score => score.expected).join(" ")}/>
      <polyline class="wins" points={points(scores, @top, score => F64(score.wins)).join(" ")}/>
    </svg>
    <div class="x-axis">
      <span>"At the start"</span>
      <span>"After {last.rounds.with_noun("round", "rounds")}"</span>
    </div>
  </div>
}

fn points(scores: [Score], top: Int, height: fn(Score) -> F64) -> List<Text> {
  scores.map(score => "{score.rounds},{(F64(top) - height(score)).to_fixed(2)}")
}
