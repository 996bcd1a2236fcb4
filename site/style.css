@import "stet/look";

/* The app is an ink blue, which leaves green, amber and red to mean only grades. */
@palette { color: #2f4b9c; gray: cool }

:root { --font-heading: Charter, "Bitstream Charter", Cambria, Georgia, serif }

.who { display: flex; align-items: center; gap: .5rem; color: inherit; text-decoration: none }
td .who { padding-block: .25rem }
.back {
  display: inline-flex;
  align-items: center;
  gap: .125rem;
  width: fit-content;
  text-decoration: none;
}

.welcome {
  display: grid;
  place-content: center;
  gap: 2rem;
  min-height: 100dvh;
  padding: 1.5rem;
  background: var(--muted);
}
.welcome hgroup { max-width: 28rem; text-align: center }
.welcome h1 { margin-bottom: .5rem; font-size: 2.25rem; line-height: 1.15 }

.sign-in { width: 100%; max-width: 24rem; margin-inline: auto }
.signed-out { visibility: hidden }
.sign-in-again { width: 26rem; border: 0; background: none; box-shadow: none }
.sign-in-again[open] { display: grid; gap: 1rem }
.sign-in-again > .row { order: -1 }
.sign-in-again::backdrop { background: var(--background) }

.grade { display: inline-flex; align-items: center; gap: .35rem; vertical-align: middle }
.grade-icon { color: var(--input) }
.grade-icon.green { color: var(--success-mark); fill: currentColor }
.grade-icon.amber { color: var(--warning-mark); fill: #f5b325; scale: .85 }
.grade-icon.red { color: var(--destructive); fill: currentColor; scale: .9 }

/* A result's status gives it one color wherever it's drawn. */
.is-averaged { --status-color: var(--chart-1) }
.is-ungraded { --status-color: var(--input) }
.is-replaced { --status-color: color-mix(in oklab, var(--chart-1) 65%, var(--background)) }
.is-red { --status-color: var(--destructive) }

.figure { font-family: var(--font-heading); font-variant-numeric: lining-nums tabular-nums }

/* Stet draws the buttons of an unsaved review side by side, with no gap. */
.draft button + button { margin-inline-start: .5rem }

/* A picker's message is inside its box, where it would squeeze the text that it's about. */
.hinted .field-error { flex-basis: 100%; padding-inline: .4rem }
