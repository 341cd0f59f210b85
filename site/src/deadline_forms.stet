// The fields with which a host sets a deadline, and the dialogs that postpone one and change a
// repeat's schedule.
import editing { Draft }
import locale
import text_search
import time
import tzdata
import widgets/combobox
import widgets/dialog
import ../../src/deadlines { Preview }
import ../../src/schedule { Schedule }
import ./deadline_line { in_full }
import ./layout { Field }

// These go in the form that opens a round. A field that isn't drawn isn't sent.
pub view ScheduleFields() {
  var has_deadline = false
  var repeats = false

  <label><input type="checkbox" checked={edit @has_deadline}/> "Draw at a deadline"</label>
  if @has_deadline {
    <DeadlineFields/>
    <label>
      <input type="checkbox" name="repeats" checked={edit @repeats}/> "Repeat every week"
    </label>
    if @repeats {
      <label><input type="checkbox" name="winners_rest"/> "Winners rest for one round"</label>
    }
  }
}

pub view PostponeDialog(group_id: Text, round_id: Text, deadline: Moment, repeats: Bool, on.close) {
  <dialog.Dialog aria-label="Postpone the deadline" on.close={on.close()}>
    // allow(unchecked-edit): a deadline only moves later, so this can't undo another host's change.
    <form
      on.submit={
        await Server.deadlines.postpone(group_id, round_id, form)
        on.close()
      }
    >
      <h2>"Postpone the deadline"</h2>
      <p>
        "Nobody can bring it forward again."
        if repeats { " Later rounds keep their usual time." }
      </p>
      <DeadlineFields initial={deadline}/>
      <footer>
        <button type="button" on.click={on.close()}>"Cancel"</button>
        <button class="primary">"Postpone"</button>
      </footer>
    </form>
  </dialog.Dialog>
}

pub view ScheduleDialog(
  group_id: Text,
  round_id: Text,
  schedule: Schedule,
  deadline: Moment,
  on.close,
) {
  var draft = Draft.of(schedule)
  var search = ""
  var preview: Preview? = none
  var refusals = 0

  // The draft keeps its last zone while the field has words that aren't one.
  live zone = @draft.zone.text()
  live has_zone = @zone != "" and (@search == "" or @search.equals_no_case_ascii(@zone))
  live chosen = if @has_zone { @draft.value() } else { none }

  // This doesn't follow the clock, or the deadline could jump by a week just as Save is pressed.
  task show_deadline {
    restart on @chosen, deadline, @refusals

    @preview = none
    @preview = await Server.deadlines.preview_schedule(group_id, round_id, @chosen else return)
  }

  <dialog.Dialog aria-label="Change the schedule" on.close={on.close()}>
    <form
      edits={edit @draft}
      key={round_id}
      on.submit={
        await Server.deadlines.change_schedule(
          group_id,
          round_id,
          @preview?.deadline,
          form,
        ) catch e {
          @refusals += 1
          fail e
        }
        on.close()
      }
    >
      <h2>"Change the schedule"</h2>
      <p>
        "A new schedule moves this round to its next time. Nobody can bring a deadline forward, so"
        " if that time is sooner, it starts with the next round."
      </p>
      <div class="inline-form">
        <label>
          "Weekday"
          <select value={edit @draft.weekday}>
            for weekday in 1..=7 {
              <option value={weekday}>{locale.weekday_name(weekday)}</option>
            }
          </select>
        </label>
        <Field label="Time" type="time" value={edit @draft.time} required/>
      </div>
      <label>
        "Time zone"
        <combobox.SelectField
          value={edit @draft.zone}
          options={zones_matching(@search)}
          saved={as_option(schedule.zone)}
          style.width="100%"
          on.search={@search = value}
          required
        />
      </label>
      <div class="new-deadline" role="status">
        if @preview is some(shown) {
          <p>
            "This round's deadline "
            <strong>
              if shown.moves { "moves to" } else { "stays on" }
            </strong>
            " {in_full(shown.deadline)}."
          </p>
        }
      </div>
      <footer>
        <button type="button" on.click={on.close()}>"Cancel"</button>
        <button class="primary">"Save"</button>
      </footer>
    </form>
  </dialog.Dialog>
}

// This is worked out as the page is built, so the zones' rules aren't sent to the browser.
const zone_names: List<Text> = tzdata.names()

view DeadlineFields(initial: Moment? = none) {
  var search = ""

  // What the reader's own clock shows at `initial`, as if that were UTC.
  live shown = initial.map(at => at + (locale.utc_offset(at) else 0s))

  <div class="inline-form">
    <Field
      label="Date"
      name="deadline.date"
      type="date"
      value={@shown.map(at => time.date(at))}
      required
    />
    <Field
      label="Time"
      name="deadline.time"
      type="time"
      value={@shown.map(at => time.time_of_day(at))}
      required
    />
  </div>
  <label>
    "Time zone"
    <combobox.SearchableSelect
      name="deadline.zone"
      options={zones_matching(@search)}
      initial={as_option(locale.zone_name() else "UTC")}
      style.width="100%"
      on.search={@search = value}
      required
    />
  </label>
}

fn zones_matching(search: Str) -> List<combobox.Option> {
  words = search.replace("_", " ")
  zone_names.filter(name => text_search.contains(name.replace("_", " "), words)).map(as_option)
}

fn as_option(zone_name: Text) -> combobox.Option {
  combobox.Option { value: zone_name, label: zone_name }
}
