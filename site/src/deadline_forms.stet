// The fields with which a host sets a deadline, and the dialog that postpones one.
import locale
import text_search
import time
import tzdata
import widgets/combobox
import widgets/dialog
import ../../src/deadlines
import ./layout { Field }

// These go in the form that opens a round. A field that isn't drawn isn't sent.
pub view ScheduleFields() {
  var has_deadline = false
  var repeats = false

  <label><input type="checkbox" checked={edit @has_deadline}/> "Draw at a deadline"</label>
  if @has_deadline {
    <DeadlineFields/>
    <label>
      <input type="checkbox" name="repeats" checked={edit @repeats}/> "Repeat every week"
    </label>
    if @repeats {
      <label><input type="checkbox" name="winners_rest"/> "Winners rest for one round"</label>
    }
  }
}

pub view PostponeDialog(group_id: Text, round_id: Text, deadline: Moment, repeats: Bool, on.close) {
  <dialog.Dialog aria-label="Postpone the deadline" on.close={on.close()}>
    // allow(unchecked-edit): a deadline only moves later, so this can't undo another host's change.
    <form
      on.submit={
        await Server.deadlines.postpone(group_id, round_id, form)
        on.close()
      }
    >
      <h2>"Postpone the deadline"</h2>
      <p>
        "Nobody can bring it forward again."
        if repeats { " Later rounds keep their usual time." }
      </p>
      <DeadlineFields initial={deadline}/>
      <footer>
        <button type="button" on.click={on.close()}>"Cancel"</button>
        <button class="primary">"Postpone"</button>
      </footer>
    </form>
  </dialog.Dialog>
}

// This is worked out as the page is built, so the zones' rules aren't sent to the browser.
const zone_names: List<Text> = tzdata.names()

view DeadlineFields(initial: Moment? = none) {
  var search = ""
  live matches = zone_names.filter(name => {
    text_search.contains(name.replace("_", " "), @search.replace("_", " "))
  })

  // What the reader's own clock shows at `initial`, as if that were UTC.
  live shown = initial.map(at => at + (locale.utc_offset(at) else 0s))

  <div class="inline-form">
    <Field
      label="Date"
      name="deadline.date"
      type="date"
      value={@shown.map(at => time.date(at))}
      required
    />
    <Field
      label="Time"
      name="deadline.time"
      type="time"
      value={@shown.map(at => time.time_of_day(at))}
      required
    />
  </div>
  <label>
    "Time zone"
    <combobox.SearchableSelect
      name="deadline.zone"
      options={@matches.map(as_option)}
      initial={as_option(locale.zone_name() else "UTC")}
      style.width="100%"
      on.search={@search = value}
      required
    />
  </label>
}

fn as_option(zone_name: Text) -> combobox.Option {
  combobox.Option { value: zone_name, label: zone_name }
}
