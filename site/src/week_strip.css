.week { display: flex; align-items: center; gap: 0.25rem }
.dates { flex: 1; display: grid; grid-auto-flow: column; grid-auto-columns: minmax(6.5rem, 1fr); gap: 0.375rem; min-height: 3.5rem; overflow-x: auto }
.dates button { display: grid; place-content: center; padding: 0.5rem; border: 1px solid var(--border); border-radius: var(--radius); text-align: center; white-space: nowrap; outline-offset: -2px }
.dates button:hover { background: var(--muted) }
.dates small { color: var(--muted-foreground) }
.dates button[aria-pressed=true] { border-color: var(--primary); background: var(--selected); color: var(--primary-text); scroll-initial-target: nearest }
