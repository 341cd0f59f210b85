// The fields with which a host sets a deadline, and the dialogs that postpone one and change a
// repeat's schedule.
import calls
import calls { CallError }
import editing { Draft }
import locale
import text_search
import time
import tzdata
import widgets/combobox
import widgets/dialog
import ../../src/deadlines { Preview }
import ../../src/schedule { Schedule }
import ./deadline_line { in_full, in_words }
import ./layout { Field }

// These go in the form that opens a round. A field that isn't drawn isn't sent.
pub view ScheduleFields() {
  var has_deadline = false
  var repeats = false

  <label><input type="checkbox" checked={edit @has_deadline}/> "Draw at a deadline"</label>
  if @has_deadline {
    <DeadlineFields/>
    <label>
      <input type="checkbox" name="repeats" checked={edit @repeats}/> "Repeat every week"
    </label>
    if @repeats {
      <label><input type="checkbox" name="winners_rest"/> "Winners rest for one round"</label>
    }
  }
}

pub view PostponeDialog(group_id: Text, round_id: Text, deadline: Moment, repeats: Bool, on.close) {
  var initial = deadline  // so that another host's time doesn't slip in beside this one's date
  live decision = calls.deciding_on(deadline)

  <dialog.Dialog aria-label="Postpone the deadline" on.close={on.close()}>
    <form
      on.submit={
        await Server.deadlines.postpone(group_id, round_id, @decision.seen, form) catch e {
          fail explained(e, "deadline")
        }
        on.close()
      }
    >
      <h2>"Postpone the deadline"</h2>
      <p>
        "Voting now ends on {in_full(deadline)}. Nobody can bring a deadline forward again."
        if repeats { " Later rounds keep their usual time." }
      </p>
      <DeadlineFields initial={@initial}/>
      <footer>
        <button type="button" on.click={on.close()}>"Cancel"</button>
        <button class="primary">"Postpone"</button>
      </footer>
    </form>
  </dialog.Dialog>
}

pub view ScheduleDialog(
  group_id: Text,
  round_id: Text,
  schedule: Schedule,
  deadline: Moment,
  on.close,
) {
  // allow(unchecked-edit): the Seen checks this, and unlike an Edit it covers an untouched form.
  var draft = Draft.of(schedule)
  var search = ""
  var preview: Preview? = none
  var refusals = 0
  live decision = calls.deciding_on(schedule)

  // The draft keeps its last zone while the field has words that aren't one.
  live zone = @draft.zone.text()
  live has_zone = @zone != "" and (@search == "" or @search.equals_no_case_ascii(@zone))
  live chosen = if @has_zone { @draft.value() } else { none }

  // This doesn't follow the clock, or the deadline could jump by a week just as Save is pressed.
  task show_deadline {
    restart on @chosen, deadline, @refusals

    @preview = none
    @preview = await Server.deadlines.preview_schedule(group_id, round_id, @chosen else return)
  }

  fn save(typed: Schedule) {
    await Server.deadlines.change_schedule(
      group_id,
      round_id,
      @decision.seen,
      typed,
      @preview?.deadline,
    ) catch e {
      @refusals += 1
      fail explained(e, "schedule")
    }

    await on.close()
  }

  <dialog.Dialog aria-label="Change the schedule" on.close={on.close()}>
    // `form` is only read to point out a field that's incomplete. If both hosts had changed one
    // field, it would stop the second press too.
    <form
      edits={edit @draft}
      key={round_id}
      on.submit={if @chosen is some(chosen) { await save(chosen) } else { await save(form) }}
    >
      <h2>"Change the schedule"</h2>
      <p>
        "The round now repeats {in_words(schedule)}. Nobody can bring a deadline forward, so if a new"
        " schedule's next time is sooner, it starts with the next round."
      </p>
      <div class="inline-form">
        <label>
          "Weekday"
          <select value={edit @draft.weekday}>
            for weekday in 1..=7 {
              <option value={weekday}>{locale.weekday_name(weekday)}</option>
            }
          </select>
        </label>
        <Field label="Time" type="time" value={edit @draft.time} required/>
      </div>
      <label>
        "Time zone"
        <combobox.SelectField
          value={edit @draft.zone}
          options={zones_matching(@search)}
          saved={as_option(schedule.zone)}
          style.width="100%"
          on.search={@search = value}
          required
        />
      </label>
      <div class="new-deadline" aria-live="polite">
        if @preview is some(shown) {
          <p>
            "This round's deadline "
            <strong>
              if shown.moves { "moves to" } else { "stays on" }
            </strong>
            " {in_full(shown.deadline)}."
          </p>
        }
      </div>
      <footer>
        <button type="button" on.click={on.close()}>"Cancel"</button>
        <button class="primary">"Save"</button>
      </footer>
    </form>
  </dialog.Dialog>
}

fn explained(refusal: CallError, subject: Str) -> CallError {
  if refusal.code != "changed_elsewhere" { return refusal }
  calls.invalid(
    "Another host has changed the {subject}, so nothing was saved. Check the form, and press again."
  )
}

// This is worked out as the page is built, so the zones' rules aren't sent to the browser.
const zone_names: List<Text> = tzdata.names()

view DeadlineFields(initial: Moment? = none) {
  var search = ""

  // What the reader's own clock shows at `initial`, as if that were UTC.
  live shown = initial.map(at => at + (locale.utc_offset(at) else 0s))

  <div class="inline-form">
    <Field
      label="Date"
      name="deadline.date"
      type="date"
      value={@shown.map(at => time.date(at))}
      required
    />
    <Field
      label="Time"
      name="deadline.time"
      type="time"
      value={@shown.map(at => time.time_of_day(at))}
      required
    />
  </div>
  <label>
    "Time zone"
    <combobox.SearchableSelect
      name="deadline.zone"
      options={zones_matching(@search)}
      initial={as_option(locale.zone_name() else "UTC")}
      style.width="100%"
      on.search={@search = value}
      required
    />
  </label>
}

fn zones_matching(search: Str) -> List<combobox.Option> {
  words = search.replace("_", " ")
  zone_names.filter(name => text_search.contains(name.replace("_", " "), words)).map(as_option)
}

fn as_option(zone_name: Text) -> combobox.Option {
  combobox.Option { value: zone_name, label: zone_name }
}
