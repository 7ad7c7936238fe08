@import "stet/look";

/* The blue of Delhi's electric buses. Green, amber and red are kept for how a trip is going. */
@palette { color: #0b5cad; gray: warm }

:root { --board: #14202e; --board-light: #ffc53d }

.short-form { max-width: 32rem }

.porch { display: grid; grid-template-columns: 1fr 1fr; min-height: 100dvh }
.porch > * { padding: clamp(1.25rem, 5vw, 4.5rem) }
.porch > aside { display: grid; align-content: center; gap: 0.75rem; background: var(--board); color: white }
.porch > aside svg { width: 3.5rem; height: 3.5rem; color: var(--board-light) }
.porch > aside strong { font-size: clamp(2rem, 4vw, 3rem); line-height: 1.1; color: var(--board-light) }
.porch > aside p { max-width: 26rem; font-size: 1.15rem }
.porch > main { align-self: center }
@media (max-width: 48rem) {
  .porch { grid-template-columns: 1fr; align-content: start }
}

.sign-in { width: 100%; max-width: 24rem; margin-inline: auto }
.signed-out { visibility: hidden }
.sign-in-again { width: 26rem; border: 0; background: none; box-shadow: none }
.sign-in-again[open] { display: grid; gap: 1rem }
.sign-in-again > .row { order: -1 }
.sign-in-again::backdrop { background: var(--background) }
fieldset[name=code] { display: contents }
