@import "stet/look";

/* The blue of Delhi's electric buses. Green, amber and red are kept for how a trip is going. */
@palette { color: #0b5cad; gray: warm }

:root { --board: #14202e; --board-light: #ffc53d }

.is-counted { --ink: var(--success); --soft: var(--success-soft); --mark: var(--success-mark) }
.is-claimed, .is-awaited { --ink: var(--primary-text); --soft: var(--selected); --mark: var(--ring) }
.is-unclaimed { --ink: var(--warning); --soft: var(--warning-soft); --mark: var(--warning-mark) }
.is-overdue, .is-missed, .is-unridden { --ink: var(--destructive); --soft: var(--destructive-soft); --mark: var(--destructive) }
.toned { color: var(--ink); background: var(--soft) }

.route-sign {
  display: inline-block;
  min-width: 3.2em;
  padding: 0.1em 0.5em;
  border-radius: 0.3em;
  background: var(--board);
  color: var(--board-light);
  font-weight: 700;
  letter-spacing: 0.04em;
  text-align: center;
  white-space: nowrap;
  print-color-adjust: exact;
}

.trip-fields { display: grid; grid-template-columns: minmax(0, 1fr) 9.5rem; gap: 1rem }
.import { width: 42rem }
.import textarea { min-height: 9rem; max-height: 35vh; white-space: pre }
.ride-note { margin: 0; flex-basis: 100%; overflow-wrap: anywhere }
.wish-note, .reason { max-width: none; margin: 0 }
.rename-warning { max-width: none; margin: 0; flex-basis: 100% }
.reading-width { width: 100%; max-width: 44rem; margin-inline: auto }
.short-form { max-width: 32rem }

.porch { display: grid; grid-template-columns: 1fr 1fr; min-height: 100dvh }
.porch > * { padding: clamp(1.25rem, 5vw, 4.5rem) }
.porch > aside { display: grid; align-content: center; gap: 0.75rem; background: var(--board); color: white }
.porch > aside svg { width: 3.5rem; height: 3.5rem; color: var(--board-light) }
.porch > aside strong { font-size: clamp(2rem, 4vw, 3rem); line-height: 1.1; color: var(--board-light) }
.porch > aside p { max-width: 26rem; font-size: 1.15rem }
.porch > main { align-self: center }
@media (max-width: 48rem) {
  .porch { grid-template-columns: 1fr; align-content: start }
}

.sign-in { width: 100%; max-width: 24rem; margin-inline: auto }
.signed-out { visibility: hidden }
.sign-in-again { width: 26rem; border: 0; background: none; box-shadow: none }
.sign-in-again[open] { display: grid; gap: 1rem }
.sign-in-again > .row { order: -1 }
.sign-in-again::backdrop { background: var(--background) }
