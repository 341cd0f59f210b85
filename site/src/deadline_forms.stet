// The fields with which a host sets a deadline, and the dialog that postpones one.
import calls
import calls { CallError }
import locale
import time
import widgets/dialog
import ../../src/deadlines
import ./deadline_line { deadline_text }
import ./layout { Field }
import ./zone_picker { ZonePicker }

// These go in the form that opens a round. A field that isn't drawn isn't sent.
pub view DeadlineAndRepeatFields() {
  var has_deadline = false
  var repeats = false

  <label><input type="checkbox" checked={edit @has_deadline}/> "Draw at a deadline"</label>
  if @has_deadline {
    <DeadlineFields/>
    <label>
      <input type="checkbox" name="repeats" checked={edit @repeats}/> "Repeat every week"
    </label>
    if @repeats {
      <label><input type="checkbox" name="winners_rest"/> "Winners rest for one round"</label>
    }
  }
}

pub view PostponeDialog(group_id: Text, round_id: Text, deadline: Moment, repeats: Bool, on.close) {
  var initial = deadline  // so that another host's time doesn't slip in beside this one's date
  live decision = calls.deciding_on(deadline)

  <dialog.Dialog aria-label="Postpone the deadline" on.close={on.close()}>
    <form
      on.submit={
        await Server.deadlines.postpone(group_id, round_id, @decision.seen, form) catch e {
          fail with_another_host_message(e, "deadline")
        }
        on.close()
      }
    >
      <h2>"Postpone the deadline"</h2>
      <p>
        "Voting now ends on {deadline_text(deadline)}. Nobody can bring a deadline forward again."
        if repeats { " Later rounds keep their usual time." }
      </p>
      <DeadlineFields initial={@initial}/>
      <footer>
        <button type="button" on.click={on.close()}>"Cancel"</button>
        <button class="primary">"Postpone"</button>
      </footer>
    </form>
  </dialog.Dialog>
}

view DeadlineFields(initial: Moment? = none) {
  // What the reader's own clock shows at `initial`, as if that were UTC.
  live shown = initial.map(at => at + (locale.utc_offset(at) else 0s))

  <div class="inline-form">
    <Field
      label="Date"
      name="deadline.date"
      type="date"
      value={@shown.map(at => time.date(at))}
      required
    />
    <Field
      label="Time"
      name="deadline.time"
      type="time"
      value={@shown.map(at => time.time_of_day(at))}
      required
    />
  </div>
  <ZonePicker name="deadline.zone" default_zone={locale.zone_name() else "UTC"}/>
}

// If the refusal is because the form was out of date, this says that another host has changed its
// `subject`. Any other is returned as it is.
pub fn with_another_host_message(refusal: CallError, subject: Str) -> CallError {
  if refusal.code != "changed_elsewhere" { return refusal }
  calls.invalid(
    "Another host has changed the {subject}, so nothing was saved. Check the form, and press again."
  )
}
