// One option of a round, with its odds and its voters.
import ../../src/tally { Contender }
import ./odds

// `total` is the number of ballots in the whole round, and `children` are the option's buttons.
pub view OptionCard(
  option: Contender,
  position: Int,
  total: Int,
  is_marked: Bool,
  children: view(),
) {
  live percent = odds.percent(option.voters.size, total)

  <li class="card option color-{odds.color(position)}" class.marked={is_marked}>
    <p class="chance" class.muted={option.voters.is_empty()}>
      <strong>"{@percent}%"</strong>
      " "
      <small>
        if option.voters.is_empty() { "no ballots" } else { "{option.voters.size} in {total}" }
      </small>
    </p>
    <div class="about">
      <h3>{option.name}</h3>
      <p class="muted">
        if not option.note.is_blank() { "{option.note} · " }
        "Suggested by {option.suggested_by}"
      </p>
      if not option.voters.is_empty() {
        <ul class="voters" aria-label="Ballots for {option.name}">
          for voter in option.voters { <li class="voter">{voter.name}</li> }
        </ul>
      }
    </div>
    <div class="buttons">children()</div>
    <div class="bar" style.width="{@percent}%"></div>
  </li>
}
