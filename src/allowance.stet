// Anyone can create an account, and groups and results are kept for good. So each account may only
// start so many in a day, or one could fill the server in minutes.
import calls
import time
import server/backend { Tx }
import ./state { Starts, State }

const daily_starts = 100

// A round is counted as it's opened, so that a vote or a draw is never refused for this.
pub fn count_start(edit db: State, tx: Tx) {
  claim succeeds == ((old db).starts_on(tx.user_id, time.date(tx.now)) < 100)

  today = time.date(tx.now)
  count = db.starts_on(tx.user_id, today)
  if count >= daily_starts {
    fail calls.invalid(
      "You've started {daily_starts} groups and rounds today. You can start more after midnight UTC."
    )
  }

  db.starts.put(tx.user_id, Starts { day: today, count: count + 1 })
}
