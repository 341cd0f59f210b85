// A drawing of the hat, with a slip of paper for each ballot, in its option's color.
import ../../src/tally { Contender }
import ./odds

data Slip { key voter_id: Text, initial: Text, color: Int }

// `drawn_voter_id` is whose slip has been taken out.
pub view Hat(options: List<Contender>, drawn_voter_id: Text? = none, is_shaking: Bool = false) {
  live slips = slips_in(options).filter(slip => slip.voter_id != drawn_voter_id)

  <svg class="hat" class.shaking={is_shaking} viewBox="0 40 300 225" aria-hidden="true">
    <ellipse class="shadow" cx="150" cy="248" rx="92" ry="11"/>
    <ellipse class="brim" cx="150" cy="130" rx="128" ry="30"/>
    <ellipse class="inside" cx="150" cy="128" rx="84" ry="16"/>
    for i, slip in @slips {
      <g class="slip color-{slip.color}" style.rotate="{tilt(i, @slips.size)}deg">
        <rect x="134" y="54" width="32" height="112" rx="3"/>
        <text x="150" y="77">{slip.initial}</text>
      </g>
    }
    <path class="crown" d="M66 128a84 16 0 0 0 168 0l-9 106a75 16 0 0 1-150 0z"/>
    <path class="band" d="M68 150h164l-2 22a80 15 0 0 1-160 0z"/>
    <path class="brim" d="M22 130a128 30 0 0 0 256 0l-44-2a84 16 0 0 1-168 0z"/>
  </svg>
}

fn slips_in(options: [Contender]) -> List<Slip> {
  var slips = List<Slip>()
  for position, option in options {
    for voter in option.voters {
      slips.push(Slip {
        voter_id: voter.id,
        initial: initial(voter.name),
        color: odds.color(position),
      })
    }
  }

  slips
}

fn initial(name: Str) -> Text {
  for letter in name.trim().chars { return "{letter}" }
  ""
}

// The slips fan out from the middle, and close up when there are too many for the hat's opening.
fn tilt(position: Int, count: Int) -> F64 {
  step = min(11.0, 48.0 / F64(max(count - 1, 1)))
  (F64(position) - F64(count - 1) / 2.0) * step
}
