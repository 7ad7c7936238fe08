.itinerary { --rail: 4rem; display: block; margin: 0; padding: 0; list-style: none }
.itinerary li, .itinerary p { margin: 0 }
.stop { position: relative; display: grid; grid-template-columns: calc(var(--rail) + 1.25rem) 1fr; align-items: baseline; font-size: 1.05rem; line-height: 1.5rem }
.stop time { font-weight: 600; font-variant-numeric: tabular-nums }
.stop p { display: flex; flex-wrap: wrap; align-items: baseline; column-gap: 0.75rem }
.stop small { color: var(--muted-foreground) }
.stop::after { content: ""; position: absolute; top: 0.25rem; inset-inline-start: calc(var(--rail) - 0.5rem); box-sizing: border-box; width: 1rem; height: 1rem; border: 0.22rem solid var(--ring); border-radius: 50%; background: var(--card) }
.final::after { background: var(--ring) }
li:not(.final) { position: relative }
li:not(.final)::before { content: ""; position: absolute; inset-block: 0.75rem -0.75rem; inset-inline-start: calc(var(--rail) - 0.125rem); border-inline-start: 0.25rem solid var(--ring) }
.leg { display: flex; flex-wrap: wrap; align-items: center; gap: 0.5rem 0.75rem; margin-inline-start: calc(var(--rail) + 1.25rem); padding-block: 0.5rem 1.25rem }
.bus { flex: 1 1 16rem; display: flex; align-items: baseline; gap: 0.5rem; color: var(--muted-foreground) }
.itinerary .day-break { display: flex; align-items: center; gap: 0.5rem; width: fit-content; margin-block-end: 1rem; margin-inline-start: calc(var(--rail) + 1.25rem); padding: 0.375rem 0.75rem; border-radius: var(--radius); background: var(--selected); color: var(--primary-text) }
.day-break svg { flex: none }
