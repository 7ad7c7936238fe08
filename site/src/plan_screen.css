.entries { display: block; min-width: 0; max-width: none; margin-block-end: 1rem }
.shift { display: grid; grid-template-columns: 2fr 1fr 1fr; gap: 1rem }
.wants-break { grid-column: span 2; align-self: end; padding-block: 0.375rem }
.plan { display: grid; grid-template-columns: minmax(0, 1fr) minmax(0, 22rem); gap: 1.5rem; align-items: start }
.plan > :only-child { grid-column: 1 / -1 }
.plan > article { position: relative }
.waiting { position: absolute; inset: 0; z-index: 1; padding: 1rem; border-radius: inherit; background: color-mix(in srgb, var(--card) 75%, transparent) }
.waiting p { position: sticky; top: 5rem; max-width: none; margin: 0 }
.claim { min-height: 2.75rem; width: 100%; font-size: 1rem }
.overtime { display: flex; align-items: center; justify-content: space-between; gap: 1rem; color: var(--muted-foreground) }
.overtime p { margin: 0 }
.overtime button { flex: none }
.starts { display: grid; gap: 0.25rem }
.starts h2 { margin: 0; padding: 0.5rem 0.75rem }
.starts button { display: grid; justify-content: start; gap: 0; padding: 0.5rem 0.75rem; border-radius: var(--radius); text-align: start }
.starts button:hover { background: var(--muted) }
.starts button[aria-pressed=true] { background: var(--selected); color: var(--primary-text) }
.starts small { color: var(--muted-foreground) }
@media (max-width: 48rem) {
  .shift { grid-template-columns: 1fr 1fr }
  .shift > label { grid-column: 1 / -1 }
  .plan { grid-template-columns: minmax(0, 1fr) }
}
