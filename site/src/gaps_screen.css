.hours { margin-top: 1rem; margin-inline-start: 12rem }
.route { margin: 0; padding: 0; border: 0; border-top: 1px solid var(--border); border-radius: 0 }
.route summary { display: grid; grid-template-columns: 12rem 1fr; gap: 0; align-items: stretch; width: 100%; margin: 0; padding: 0 }
.route summary::before, .route summary::after { content: none }
.route summary:hover { background: var(--muted) }
.route[open] .name :global(svg) { rotate: 90deg }
.name { display: flex; flex-wrap: wrap; align-items: center; align-content: center; gap: 0 0.5rem }
.route ul { max-width: 36rem; margin-block: 0 1rem; margin-inline-start: 12rem }
@media (max-width: 48rem) {
  .hours, .route ul { margin-inline-start: 0 }
  .route summary { grid-template-columns: 1fr; padding-top: 0.5rem }
}
