// The forms with which a host opens a round and rewords it.
import editing { Draft }
import widgets/dialog
import ../../src/draws { Outcome }
import ../../src/rounds
import ../../src/tally { Tally }
import ./deadline_forms { DeadlineAndRepeatFields }
import ./layout { Field }

// `last` is the group's latest result, if it has one. `children` are any more buttons.
pub view NewRoundForm(group_id: Text, last: read Outcome? = none, children: view() = view() {}) {
  // allow(unchecked-edit): the last question is only a suggestion for a new round.
  <form on.submit={await Server.rounds.open(group_id, form)}>
    <h2>"Open a round"</h2>
    <Field
      label="Question"
      name="question"
      value={last?.round.question else ""}
      placeholder="What shall we play on Friday?"
      required
      autocomplete="off"
    />
    if last is some(outcome) {
      <label>
        "Start with"
        <select name="carry_over" value="all_but_the_winner">
          <option value="all_but_the_winner">
            "Last round's options, except {outcome.winner}"
          </option>
          <option value="every_option">"All of last round's options"</option>
          <option value="no_options">"No options"</option>
        </select>
      </label>
    }
    <DeadlineAndRepeatFields/>
    <footer>children() <button class="primary">"Open the round"</button></footer>
  </form>
}

pub view NextRoundButton(group_id: Text, last: Outcome) {
  var is_opening = false

  <button class="primary" on.click={@is_opening = true}>"Next round"</button>
  if @is_opening {
    <dialog.Dialog aria-label="Open a round" on.close={@is_opening = false}>
      <NewRoundForm group_id={group_id} last={last}>
        <button type="button" on.click={@is_opening = false}>"Cancel"</button>
      </NewRoundForm>
    </dialog.Dialog>
  }
}

pub view RewordDialog(group_id: Text, round: Tally, on.close) {
  var draft = Draft.of(round.question)

  <dialog.Dialog aria-label="Reword the question" on.close={on.close()}>
    <form
      edits={edit @draft}
      key={round.id}
      on.submit={
        await Server.rounds.reword(group_id, round.id, form)
        on.close()
      }
    >
      <Field label="Question" value={edit @draft} required autofocus/>
      <footer>
        <button type="button" on.click={on.close()}>"Cancel"</button>
        <button class="primary">"Save"</button>
      </footer>
    </form>
  </dialog.Dialog>
}
