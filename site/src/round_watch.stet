// Remembers which round a screen was watching, and gives that round's draw time to be revealed.
import ../../src/draws { Outcome }
import ./drawn_round { shaking_time }

// How long a repeat's result has the screen to itself, once the hat has been shaken.
const reading_time = 4s

// `open_id` is the round that's open, and `latest` is the group's latest result.
pub helper round_watch(open_id: Text?, latest: read Outcome?) {
  // The last round that the screen showed while it was open. It's none until there has been one.
  pub var watched_id: Text? = none

  pub live saw_latest_draw = latest is some(outcome) and outcome.round.id == @watched_id

  // A repeat's next round opens as the last is drawn, so it would cover the result at once.
  pub live holds_back_next_round = @saw_latest_draw and latest?.round.repeats == true

  task move_on_to_open_round {
    restart on open_id

    id = copy (open_id else return)
    if @holds_back_next_round {
      Window.scroll("html", 0, 0)
      await sleep(shaking_time + reading_time)
    }

    @watched_id = id
  }
}
