// The fields with which a host sets a deadline, and the dialogs that postpone one and change a
// repeat's schedule.
import editing { Draft }
import locale
import text_search
import time
import tzdata
import widgets/combobox
import widgets/dialog
import ../../src/deadlines
import ../../src/schedule { Schedule }
import ./layout { Field }

// These go in the form that opens a round. A field that isn't drawn isn't sent.
pub view ScheduleFields() {
  var has_deadline = false
  var repeats = false

  <label><input type="checkbox" checked={edit @has_deadline}/> "Draw at a deadline"</label>
  if @has_deadline {
    <DeadlineFields/>
    <label>
      <input type="checkbox" name="repeats" checked={edit @repeats}/> "Repeat every week"
    </label>
    if @repeats {
      <label><input type="checkbox" name="winners_rest"/> "Winners rest for one round"</label>
    }
  }
}

pub view PostponeDialog(group_id: Text, round_id: Text, deadline: Moment, repeats: Bool, on.close) {
  <dialog.Dialog aria-label="Postpone the deadline" on.close={on.close()}>
    // allow(unchecked-edit): a deadline only moves later, so this can't undo another host's change.
    <form
      on.submit={
        await Server.deadlines.postpone(group_id, round_id, form)
        on.close()
      }
    >
      <h2>"Postpone the deadline"</h2>
      <p>
        "Nobody can bring it forward again."
        if repeats { " Later rounds keep their usual time." }
      </p>
      <DeadlineFields initial={deadline}/>
      <footer>
        <button type="button" on.click={on.close()}>"Cancel"</button>
        <button class="primary">"Postpone"</button>
      </footer>
    </form>
  </dialog.Dialog>
}

pub view ScheduleDialog(group_id: Text, round_id: Text, schedule: Schedule, on.close) {
  var draft = Draft.of(schedule)
  var search = ""

  <dialog.Dialog aria-label="Change the schedule" on.close={on.close()}>
    <form
      edits={edit @draft}
      key={round_id}
      on.submit={
        await Server.deadlines.change_schedule(group_id, round_id, form)
        on.close()
      }
    >
      <h2>"Change the schedule"</h2>
      <p>
        "This round's deadline moves to the next such time. Nobody can bring a deadline forward, so"
        " if that time is sooner, the new schedule starts with the next round."
      </p>
      <div class="inline-form">
        <label>
          "Weekday"
          <select value={edit @draft.weekday}>
            for weekday in 1..=7 {
              <option value={weekday}>{locale.weekday_name(weekday)}</option>
            }
          </select>
        </label>
        <Field label="Time" type="time" value={edit @draft.time} required/>
      </div>
      <label>
        "Time zone"
        <combobox.SelectField
          value={edit @draft.zone}
          options={zones_matching(@search)}
          saved={as_option(schedule.zone)}
          style.width="100%"
          on.search={@search = value}
          required
        />
      </label>
      <footer>
        <button type="button" on.click={on.close()}>"Cancel"</button>
        <button class="primary">"Save"</button>
      </footer>
    </form>
  </dialog.Dialog>
}

// This is worked out as the page is built, so the zones' rules aren't sent to the browser.
const zone_names: List<Text> = tzdata.names()

view DeadlineFields(initial: Moment? = none) {
  var search = ""

  // What the reader's own clock shows at `initial`, as if that were UTC.
  live shown = initial.map(at => at + (locale.utc_offset(at) else 0s))

  <div class="inline-form">
    <Field
      label="Date"
      name="deadline.date"
      type="date"
      value={@shown.map(at => time.date(at))}
      required
    />
    <Field
      label="Time"
      name="deadline.time"
      type="time"
      value={@shown.map(at => time.time_of_day(at))}
      required
    />
  </div>
  <label>
    "Time zone"
    <combobox.SearchableSelect
      name="deadline.zone"
      options={zones_matching(@search)}
      initial={as_option(locale.zone_name() else "UTC")}
      style.width="100%"
      on.search={@search = value}
      required
    />
  </label>
}

fn zones_matching(search: Str) -> List<combobox.Option> {
  words = search.replace("_", " ")
  zone_names.filter(name => text_search.contains(name.replace("_", " "), words)).map(as_option)
}

fn as_option(zone_name: Text) -> combobox.Option {
  combobox.Option { value: zone_name, label: zone_name }
}
