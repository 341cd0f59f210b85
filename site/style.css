@import "stet/look";

/* The build works out the page's colors from this one. `stet doc PAGE-PARTS.look` has the other settings, and the classes. */
@palette { color: #6b3fa0; gray: warm }

:root {
  --radius: 0.75rem;
  --font-size: 1rem;
  --font-heading: "Iowan Old Style", "Palatino Linotype", Palatino, Charter, Georgia, serif;
}

/* People name their own groups and options, so any word may be too long for its line. */
h1, h2, h3, p { overflow-wrap: anywhere }
h2, h3 { font-family: var(--font-heading); font-size: 1.35rem }
h1 { font-size: clamp(1.6rem, 4vw, 2.25rem) }

.sign-in { width: 100%; max-width: 24rem; margin-inline: auto }
.signed-out { visibility: hidden }
.sign-in-again { width: 26rem; border: 0; background: none; box-shadow: none }
.sign-in-again[open] { display: grid; gap: 1rem }
.sign-in-again > .row { order: -1 }
.sign-in-again::backdrop { background: var(--background) }
fieldset[name=code] { display: contents }

/* A form of one labeled field, with its button beside it. */
.inline-form { display: flex; flex-flow: row wrap; align-items: end; gap: 0.75rem }
.inline-form > div { flex: 1 1 12rem }
.inline-form > button { align-self: end }

/* A small line above a heading. */
.eyebrow {
  color: var(--primary-text);
  font-size: 0.8rem;
  font-weight: 600;
  letter-spacing: 0.08em;
  text-transform: uppercase;
}

.options { display: grid; gap: 0.75rem; margin: 0; padding: 0; list-style: none }

/* Each option's ballots are slips of one color of paper, which looks the same in the dark. */
:root { --ink: #2a1d3a }
.color-0 { --paper: #f4c24d }
.color-1 { --paper: #6fd0c1 }
.color-2 { --paper: #f59c82 }
.color-3 { --paper: #93bdf5 }
.color-4 { --paper: #f2a3cb }
.color-5 { --paper: #b3d672 }
.color-6 { --paper: #c6adf2 }
.color-7 { --paper: #d8c3a0 }

/* A round's options, with the hat beside them. On a phone the hat comes first. */
.round { display: grid; grid-template-columns: minmax(0, 1fr) 21rem; align-items: start; gap: 1.5rem }

.stage {
  position: sticky;
  top: 5rem;
  display: grid;
  justify-items: center;
  gap: 0.6rem;
  background: color-mix(in srgb, var(--primary) 7%, var(--card));
  text-align: center;
}

.stage > * { margin: 0 }

@media (max-width: 56rem) {
  .round { grid-template-columns: minmax(0, 1fr) }
  .stage { position: static; order: -1 }
}

/* The history's gauges and chart. */
:root {
  --expected: light-dark(#c27c00, #f4c24d);
  --usual-luck: color-mix(in srgb, var(--primary-text) 16%, transparent);
}

.legend { gap: 0.25rem 1.5rem; font-size: 0.85rem }
.legend span { display: inline-flex; align-items: center; gap: 0.5rem }
.legend i { flex: none }

/* So that the history's four tabs fit on a phone. */
@media (max-width: 28rem) {
  [role=tablist] { gap: 0.75rem }
  [role=tab] { font-size: 0.875rem }
}

/* Where the table's rows become cards, each person takes three lines. */
@media (max-width: 48rem) {
  .by-member tbody tr {
    display: grid;
    grid-template-columns: auto auto minmax(0, 1fr) auto;
    grid-template-areas:
      "name name name luck"
      "won rounds odds odds"
      "compared compared compared thrown-out";
    align-items: center;
    gap: 0.15rem 0.3em;
  }

  .by-member tbody td { display: block; width: auto; min-width: 0; padding: 0; white-space: nowrap }
  .by-member td::before { all: unset; color: var(--muted-foreground) }
  .by-member td.name { grid-area: name; overflow: hidden; text-overflow: ellipsis }
  .by-member td.luck { grid-area: luck; text-align: end }
  .by-member td.won { grid-area: won }
  .by-member td.rounds { grid-area: rounds }
  .by-member td.odds { grid-area: odds; text-align: start }
  .by-member td.compared { grid-area: compared }
  .by-member td.thrown-out { grid-area: thrown-out; text-align: end }

  .by-member td.luck::before { content: "Luck " }
  .by-member td.luck:has(.badge)::before { content: none }
  .by-member td.won::before { content: "Won " }
  .by-member td.rounds::before { content: "of " }
  .by-member td.odds::before { content: "· the odds said " }
  .by-member td.thrown-out::before { content: "Thrown out " }
}
