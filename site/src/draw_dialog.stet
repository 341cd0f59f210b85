// Asks a host to confirm a draw, since it can't be undone.
import calls
import widgets/dialog
import ../../src/draws
import ../../src/tally { HatCount, Tally }

// `waiting` is a sentence about who hasn't voted.
pub view DrawDialog(group_id: Text, round: Tally, waiting: Str, on.close) {
  // This is here, and not in the screen, so that only a change since the dialog opened stops a
  // draw.
  live decision = calls.deciding_on(HatCount { round_id: round.id, ballots: round.ballot_count })

  <dialog.AlertDialog aria-label="Draw a ballot?" on.close={on.close()}>
    <form on.submit={await Server.draws.draw(group_id, @decision.seen)}>
      <h2>"Draw from {round.ballot_count.with_noun("ballot", "ballots")}?"</h2>
      <p>"{waiting} The result will stand. Nobody can delete it or draw again."</p>
      <footer>
        <button type="button" on.click={on.close()}>"Not yet"</button>
        <button class="primary">"Draw"</button>
      </footer>
    </form>
  </dialog.AlertDialog>
}
