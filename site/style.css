@import "stet/look";

/* Ink on paper, since what this app makes is a letter. */
@palette { color: #2f4a85; gray: warm }

:root {
  --font-size: 15px;
  --font-heading: "Iowan Old Style", Charter, Georgia, "Liberation Serif", serif;
}

h1 { font-size: 2rem; overflow-wrap: anywhere }
h2 { font-family: var(--font-heading); font-size: 1.35rem }
form > footer { align-items: center }
.alert { max-width: none }
.brand { font-family: var(--font-heading); font-size: 1.2rem }

.eyebrow {
  display: flex;
  gap: 0.5rem;
  align-items: center;
  color: var(--muted-foreground);
  font: 600 0.75rem var(--font-sans);
  letter-spacing: 0.06em;
  text-transform: uppercase;
}

.numeral {
  display: inline-grid;
  flex: none;
  place-items: center;
  width: 1.875rem;
  height: 1.875rem;
  border-radius: 50%;
  background: var(--primary);
  color: var(--primary-foreground);
  font: 700 1rem var(--font-heading);
}

.person { display: inline-flex; gap: 0.5rem; align-items: center; color: inherit; text-decoration: none }

/* A main column with a narrow one beside it, which goes below on a small screen. */
.with-aside { display: grid; grid-template-columns: minmax(0, 1fr); gap: 2.5rem; align-items: start }
@media (min-width: 60rem) {
  .with-aside { grid-template-columns: minmax(0, 1fr) 20rem }
}

.panels { display: grid; grid-template-columns: minmax(0, 1fr); gap: 1.25rem }
.panel { display: grid; grid-template-columns: minmax(0, 1fr); gap: 0.625rem }
.panel + .panel { padding-top: 1.25rem; border-top: 1px solid var(--border) }
.panel > button { justify-self: start }

/* Text that someone typed keeps its line breaks. */
.written { white-space: pre-wrap; overflow-wrap: anywhere }

.sign-in { width: 100%; max-width: 24rem; margin-inline: auto }
.signed-out { visibility: hidden }
.sign-in-again { width: 26rem; border: 0; background: none; box-shadow: none }
.sign-in-again[open] { display: grid; gap: 1rem }
.sign-in-again > .row { order: -1 }
.sign-in-again::backdrop { background: var(--background) }
fieldset[name=code] { display: contents }
