@import "stet/look";

/* Ink on paper, since what this app makes is a letter. */
@palette { color: #2f4a85; gray: warm }

:root {
  --font-size: 15px;
  --font-heading: "Iowan Old Style", Charter, Georgia, "Liberation Serif", serif;
}

h1 { font-size: 2rem; overflow-wrap: anywhere }
h2 { font-family: var(--font-heading); font-size: 1.35rem }
form > footer { align-items: center; column-gap: 1rem }
form > footer p, .panel p { margin: 0 }
.alert { max-width: none }
.brand { font-family: var(--font-heading); font-size: 1.2rem }

.eyebrow {
  display: flex;
  gap: 0.5rem;
  align-items: center;
  color: var(--muted-foreground);
  font: 600 0.75rem var(--font-sans);
  letter-spacing: 0.06em;
  text-transform: uppercase;
}

.numeral {
  display: inline-grid;
  flex: none;
  place-items: center;
  width: 1.875rem;
  height: 1.875rem;
  border-radius: 50%;
  background: var(--primary);
  color: var(--primary-foreground);
  font: 700 1rem var(--font-heading);
}

.person { display: inline-flex; gap: 0.5rem; align-items: center; color: inherit; text-decoration: none }

/* A main column with a narrow one beside it, which goes below on a small screen. */
.with-aside { display: grid; grid-template-columns: minmax(0, 1fr); gap: 2.5rem; align-items: start }
@media (min-width: 60rem) {
  .with-aside { grid-template-columns: minmax(0, 1fr) 20rem }
}

.panels { display: grid; grid-template-columns: minmax(0, 1fr); gap: 1.25rem }
.panel { display: grid; grid-template-columns: minmax(0, 1fr); gap: 0.625rem }
.panel + .panel { padding-top: 1.25rem; border-top: 1px solid var(--border) }
.panel > button { justify-self: start }

.upheld { --ink: light-dark(#1b6b45, #6fd3a0); --wash: light-dark(#e1f2e8, #173526) }
.rejected { --ink: light-dark(#9a3f1e, #f2a283); --wash: light-dark(#fbe9e0, #3d2218) }

/* The fields that someone fills in under a point. */
.your-turn { display: grid; max-width: none; gap: 0.75rem; padding: 1rem; border: 0; border-radius: var(--radius); background: color-mix(in oklab, var(--primary) 7%, var(--card)) }
.your-turn > legend { float: left; margin: 0; font-weight: 600 }
.your-turn > *, .your-turn label { max-width: none }
.your-turn > .link { justify-self: start }
.radio-cards { display: grid; grid-template-columns: repeat(auto-fit, minmax(13rem, 1fr)); gap: 0.5rem }
.radio-card { display: flex; gap: 0.625rem; padding: 0.625rem 0.75rem; border: 1px solid var(--border); border-radius: var(--radius); background: var(--card); cursor: pointer }
.radio-card:has(:checked) { border-color: var(--primary); box-shadow: 0 0 0 1px var(--primary) }
.radio-card small { display: block; color: var(--muted-foreground) }

/* Text that someone typed keeps its line breaks. */
.written { white-space: pre-wrap; overflow-wrap: anywhere }

@media print {
  .shell > header { display: none }
}

.sign-in { width: 100%; max-width: 24rem; margin-inline: auto }
.signed-out { visibility: hidden }
.sign-in-again { width: 26rem; border: 0; background: none; box-shadow: none }
.sign-in-again[open] { display: grid; gap: 1rem }
.sign-in-again > .row { order: -1 }
.sign-in-again::backdrop { background: var(--background) }
fieldset[name=code] { display: contents }
