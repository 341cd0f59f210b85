import server/private_rows { Private }
import ./group_rules { expel }
import ./roles { Role }
import ./round_rules { force_draw }
import ./state { Reason, ThrownOut, is_allowed, sample_round, sample_state }

// In the sample, Bo has voted for Azul.
fn true_entry(reason: Reason) -> ThrownOut {
  ThrownOut {
    place: 0,
    question: sample_round().question,
    voter: "bo",
    choice: "Azul",
    host: "ann",
    reason,
    thrown_at: Moment.epoch(),
  }
}

// These three change "games" as the mutations do, but with none of their checks.
fn save(edit db: State, entry: ThrownOut, round_id: Str = "round") {
  db.thrown_out.put(("games", round_id, entry.voter), Private("games", entry))
}

fn take_back_bos_ballot(edit db: State) {
  var round = sample_round()
  round.take_back("bo")
  db.put_round("games", round)
}

fn lose_bos_ballot(edit db: State, reason: Reason) {
  match reason {
    :called_off => db.open_rounds.remove("games")
    :removed => {
      expel(edit db, "bo")
      take_back_bos_ballot(edit db)
    }
  }
}

// The sample, as if Bo had been removed and had come back. His ballot then needs no other entry.
pub fn state_with_entry() -> State {
  var db = sample_state()
  save(edit db, true_entry(:removed))
  db
}

test "a host can't throw out a ballot without an entry for that voter and that round" {
  (reason, round_id) = (each(Reason.all), each("round", "another"))
  expect not is_allowed("ann", db => lose_bos_ballot(edit db, reason))
  expect (round_id == "round") == is_allowed("ann", db => {
    lose_bos_ballot(edit db, reason)
    save(edit db, true_entry(reason), round_id)
  })
}

test "calling off a round needs an entry for the host's own ballot too" {
  var start = sample_state()
  start.memberships.put(("games", "bo"), :host)
  expect not is_allowed("bo", start: start, db => lose_bos_ballot(edit db, :called_off))
}

test "every part of an entry has to be true" {
  (reason, other_reason) = each((Reason.removed, Reason.called_off), (:called_off, :removed))
  truth = true_entry(reason)
  lie = each(
    ThrownOut { ..truth, question: "Pub?" },
    ThrownOut { ..truth, voter: "cy" },
    ThrownOut { ..truth, choice: "Risk" },
    ThrownOut { ..truth, host: "cy" },
    ThrownOut { ..truth, reason: other_reason },
    ThrownOut { ..truth, thrown_at: Moment.epoch() + 24h },
  )
  expect not is_allowed("ann", db => {
    lose_bos_ballot(edit db, reason)
    save(edit db, truth)
    save(edit db, lie)
  })
}

test "a ballot that's still in the hat, was drawn or left with its voter isn't thrown out" {
  entry = true_entry(each(Reason.all))
  expect not is_allowed("ann", db => save(edit db, entry))
  expect not is_allowed("ann", db => {
    force_draw(edit db, "round", sample_round(), "ann")
    save(edit db, entry)
  })

  var start = sample_state()
  for other in ["ann", "cy"] { start.memberships.remove(("games", other)) }
  start.memberships.put(("games", "bo"), :host)
  is_recorded = each(true, false)
  expect is_recorded != is_allowed("bo", start: start, db => {
    db.memberships.remove(("games", "bo"))
    take_back_bos_ballot(edit db)
    if is_recorded { save(edit db, ThrownOut { ..entry, host: "bo" }) }
  })
}

test "an entry is never deleted, or replaced by a later ballot's" {
  rejoined = state_with_entry()
  expect is_allowed("ann", start: copy rejoined, db => lose_bos_ballot(edit db, :called_off))
  expect not is_allowed("ann", start: copy rejoined, db => {
    lose_bos_ballot(edit db, :called_off)
    save(edit db, true_entry(:called_off))
  })

  expect not is_allowed(each("ann", "bo"), Role.admin.rank(), start: rejoined, db => {
    db.thrown_out.remove(("games", "round", "bo"))
  })
}
