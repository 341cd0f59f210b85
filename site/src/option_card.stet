// One option of a round.
import ../../src/tally { Contender }

// `children` are its buttons.
pub view OptionCard(option: Contender, children: view()) {
  <li class="card option">
    <div class="about">
      <h3>{option.name}</h3>
      <p class="muted">
        if not option.note.is_blank() { "{option.note} · " }
        "Suggested by {option.suggested_by}"
      </p>
    </div>
    <div class="row buttons">children()</div>
  </li>
}
