// A round that has been drawn: its result, and the odds as they stood.
import icons { Icon }
import locale
import ../../src/draws { Outcome }
import ./hat { Hat }
import ./odds
import ./option_card { OptionCard }

// round_watch.stet counts this into how long it holds back a repeat's next round.
pub const shaking_time = 2s

// `is_fresh` is for someone who was watching the round. They see the hat shaken first, though the
// server has already saved the result. `children` go beside the heading.
pub view DrawnRound(outcome: Outcome, is_fresh: Bool = false, children: view()) {
  var is_revealed = not is_fresh
  live round = outcome.round

  task suspense {
    await sleep(shaking_time)
    @is_revealed = true
  }

  <header>
    <hgroup>
      <p class="eyebrow">"The result from {locale.moment_date(outcome.drawn_at)}"</p>
      <h1>{@round.question}</h1>
    </hgroup>
    if @is_revealed { children() }
  </header>
  <div class="round">
    <ul class="options">
      for position, option in @round.options {
        has_won = @is_revealed and option.name == outcome.winner
        <OptionCard
          option={option}
          position={position}
          total={@round.ballot_count}
          is_marked={has_won}
        >
          if has_won {
            <span class="badge primary"><Icon name={icons.sparkles}/>"Winner"</span>
          }
        </OptionCard>
      }
    </ul>
    <aside class="card stage" aria-live="polite">
      if @is_revealed {
        <Announcement outcome={outcome}/>
      } else {
        <Hat options={@round.options} is_shaking={true}/>
        <h2>
          if outcome.drawn_by is some(host) { "{host} is drawing…" } else { "Time's up. Drawing…" }
        </h2>
      }
    </aside>
  </div>
}

view Announcement(outcome: Outcome) {
  live round = outcome.round

  for position, option in @round.options if option.name == outcome.winner {
    <div class="drawn-slip color-{odds.color(position)}">
      <h2>{option.name}</h2>
      <p>"{outcome.drawn_voter.name}'s ballot"</p>
    </div>
    <Hat options={@round.options} drawn_voter_id={outcome.drawn_voter.id}/>
    <p>
      "It had {option.voters.size} of {@round.ballot_count.with_noun("ballot", "ballots")}."
      if option.is_my_choice { " " <strong>"You got your choice!"</strong> }
    </p>
  }
  <Provenance outcome={outcome}/>
}

// The result in brief, to go above an open round.
pub view LatestResult(group_id: Text, outcome: Outcome) {
  for position, option in outcome.round.options if option.name == outcome.winner {
    <div class="card latest-result color-{odds.color(position)}">
      <p class="eyebrow">"The latest result"</p>
      <h2><a href="/groups/{group_id}/history/{outcome.round.id}">{option.name}</a></h2>
      if option.is_my_choice { <strong>"You got your choice!"</strong> }
      <Provenance outcome={outcome}/>
    </div>
  }
}

view Provenance(outcome: Outcome) {
  <small class="muted">
    if outcome.drawn_by is some(host) { "Drawn by {host}" } else { "Drawn at the deadline" }
    " on {locale.date_time(outcome.drawn_at)}"
  </small>
}
