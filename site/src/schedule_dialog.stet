// The dialog in which a host changes a repeat's schedule, and first sees what that does to the
// open round's deadline.
import calls
import editing { Draft }
import locale
import widgets/dialog
import ../../src/deadlines { Preview }
import ../../src/schedule { Schedule }
import ./deadline_forms { with_another_host_message }
import ./deadline_line { deadline_text, schedule_text }
import ./layout { Field }
import ./zone_picker { ZonePicker, is_zone_picked }

pub view ScheduleDialog(
  group_id: Text,
  round_id: Text,
  schedule: Schedule,
  deadline: Moment,
  on.close,
) {
  // allow(unchecked-edit): the Seen checks this, and unlike an Edit it covers an untouched form.
  var draft = Draft.of(schedule)
  var zone_search = ""
  live decision = calls.deciding_on(schedule)
  live chosen = complete_schedule(@draft, @zone_search)
  live preview = deadline_preview(group_id, round_id, @chosen, deadline)

  fn save(typed: Schedule) {
    await Server.deadlines.change_schedule(
      group_id,
      round_id,
      @decision.seen,
      typed,
      @preview.shown?.deadline,
    ) catch e {
      @preview.fetch_again()  // The deadline that was showing may be why it was refused.
      fail with_another_host_message(e, "schedule")
    }

    await on.close()
  }

  <dialog.Dialog aria-label="Change the schedule" on.close={on.close()}>
    // `form` is only read to point out a field that's incomplete. If both hosts had changed one
    // field, it would stop the second press too.
    <form
      edits={edit @draft}
      key={round_id}
      on.submit={if @chosen is some(chosen) { await save(chosen) } else { await save(form) }}
    >
      <h2>"Change the schedule"</h2>
      <p>
        "The round now repeats {schedule_text(schedule)}. Nobody can bring a deadline forward, so"
        " if a new schedule's next time is sooner, it starts with the next round."
      </p>
      <ScheduleFields saved={schedule} draft={edit @draft} zone_search={edit @zone_search}/>
      <NewDeadline preview={@preview.shown}/>
      <footer>
        <button type="button" on.click={on.close()}>"Cancel"</button>
        <button class="primary">"Save"</button>
      </footer>
    </form>
  </dialog.Dialog>
}

// ## The fields

view ScheduleFields(saved: Schedule, edit draft: Draft<Schedule>, edit zone_search: Text) {
  <div class="inline-form">
    <label>
      "Weekday"
      <select value={edit @draft.weekday}>
        for weekday in 1..=7 {
          <option value={weekday}>{locale.weekday_name(weekday)}</option>
        }
      </select>
    </label>
    <Field label="Time" type="time" value={edit @draft.time} required/>
  </div>
  <ZonePicker default_zone={saved.zone} draft={edit @draft.zone} search={edit @zone_search}/>
}

// Returns none while a field is incomplete.
fn complete_schedule(draft: Draft<Schedule>, zone_search: Str) -> Schedule? {
  if is_zone_picked(draft.zone.text(), zone_search) { draft.value() } else { none }
}

// ## The preview

// Asks the server what `chosen` would make of the round's deadline, whenever either changes. It
// doesn't follow the clock, or the deadline could jump by a week just as Save is pressed.
helper deadline_preview(group_id: Text, round_id: Text, chosen: Schedule?, deadline: Moment) {
  pub var shown: Preview? = none
  var times_asked_again = 0  // This is only counted to restart the task.

  pub fn fetch_again() { @times_asked_again += 1 }

  task fetch {
    restart on chosen, deadline, @times_asked_again

    @shown = none
    @shown = await Server.deadlines.preview_schedule(group_id, round_id, chosen else return)
  }
}

view NewDeadline(preview: Preview?) {
  <div class="new-deadline" aria-live="polite">
    if preview is some(shown) {
      <p>
        "This round's deadline "
        <strong>
          if shown.moves { "moves to" } else { "stays on" }
        </strong>
        " {deadline_text(shown.deadline)}."
      </p>
    }
  </div>
}
