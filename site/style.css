@import "stet/look";

/* The app is an ink blue, which leaves green, amber and red to mean only grades. */
@palette { color: #2f4b9c; gray: cool }

:root { --font-heading: Charter, "Bitstream Charter", Cambria, Georgia, serif }

.who { display: flex; align-items: center; gap: .5rem; color: inherit; text-decoration: none }

.welcome { display: grid; place-content: center; gap: 2rem; min-height: 100dvh; padding: 1.5rem; background: var(--muted) }
.welcome hgroup { max-width: 28rem; text-align: center }
.welcome h1 { margin-bottom: .5rem; font-size: 2.25rem; line-height: 1.15 }

.sign-in { width: 100%; max-width: 24rem; margin-inline: auto }
.signed-out { visibility: hidden }
.sign-in-again { width: 26rem; border: 0; background: none; box-shadow: none }
.sign-in-again[open] { display: grid; gap: 1rem }
.sign-in-again > .row { order: -1 }
.sign-in-again::backdrop { background: var(--background) }
