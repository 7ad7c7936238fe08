.axis { display: flex; color: var(--muted-foreground); font-size: 0.75rem }
.axis span { flex: 1; min-width: 0; padding-inline-start: 0.2rem; border-inline-start: 1px solid var(--border) }
.track { display: grid; align-content: center; gap: 3px; padding-block: 0.5rem; background-image: linear-gradient(to right, var(--border) 1px, transparent 1px) }
.lane { position: relative; height: 1.75rem }
.bar { position: absolute; inset-block: 0; box-sizing: border-box; padding-inline: 0.3rem; overflow: hidden; font-size: 0.75rem; font-weight: 600; line-height: 1.6rem; text-align: center; text-overflow: ellipsis; white-space: nowrap }

/* Each status has its own fill or edge, so that color isn't the only way to tell them apart. */
.mark { border: 1px solid var(--mark); border-radius: 0.3rem; background: var(--soft); color: var(--ink); print-color-adjust: exact }
.is-unclaimed { border-style: dashed }
.is-unridden { border-style: dotted }
.is-awaited, .is-overdue { box-shadow: inset 0 -0.2rem var(--mark) }
.mark.is-overdue { background-image: repeating-linear-gradient(135deg, transparent 0 4px, color-mix(in srgb, var(--mark) 22%, transparent) 4px 7px) }
.is-counted, .is-missed { border-color: var(--ink); background: var(--ink); color: var(--background) }
.is-missed { text-decoration: line-through }

.legend { max-width: none; display: flex; flex-wrap: wrap; gap: 0.25rem 1rem; color: var(--muted-foreground); font-size: 0.8rem }
.legend span { display: flex; align-items: center; gap: 0.35rem }
.legend i { width: 1.4rem; height: 0.85rem }

@media (max-width: 48rem) {
  .bar { padding: 0; font-size: 0 }
  .lane { height: 1.1rem }
}
