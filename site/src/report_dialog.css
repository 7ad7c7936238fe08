fieldset { display: flex; flex-direction: row; gap: 0.5rem }
fieldset label { flex: 1; padding: 0.75rem; border: 1px solid var(--border); border-radius: var(--radius) }
fieldset label:has(:checked) { border-color: var(--primary); background: var(--selected) }
.total { height: 3.5rem; font-size: 2rem; font-weight: 700; text-align: center }
.tally { display: grid; grid-template-columns: 1fr 2fr 1fr; gap: 0.5rem }
.tally button { width: 100%; height: 4rem; font-size: 1.4rem; touch-action: manipulation }
.tally button:nth-child(2) { background: var(--board); color: var(--board-light) }
