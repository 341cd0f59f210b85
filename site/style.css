@import "stet/look";

/* The build works out the page's colors from this one. `stet doc PAGE-PARTS.look` has the other settings, and the classes. */
@palette { color: #6b3fa0; gray: warm }

:root {
  --radius: 0.75rem;
  --font-size: 1rem;
  --font-heading: "Iowan Old Style", "Palatino Linotype", Palatino, Charter, Georgia, serif;
}

/* People name their own groups and options, so any word may be too long for its line. */
h1, h2, h3, p { overflow-wrap: anywhere }
h1 { font-size: clamp(1.6rem, 4vw, 2.25rem) }

.sign-in { width: 100%; max-width: 24rem; margin-inline: auto }
.signed-out { visibility: hidden }
.sign-in-again { width: 26rem; border: 0; background: none; box-shadow: none }
.sign-in-again[open] { display: grid; gap: 1rem }
.sign-in-again > .row { order: -1 }
.sign-in-again::backdrop { background: var(--background) }
fieldset[name=code] { display: contents }

/* A form of one labeled field, with its button beside it. */
.inline-form { display: flex; flex-flow: row wrap; align-items: end; gap: 0.75rem }
.inline-form > div { flex: 1 1 14rem }

/* A small line above a heading. */
.eyebrow {
  color: var(--primary-text);
  font-size: 0.8rem;
  font-weight: 600;
  letter-spacing: 0.08em;
  text-transform: uppercase;
}

.options { display: grid; gap: 0.75rem; margin: 0; padding: 0; list-style: none }
