.roster { display: grid; grid-template-columns: repeat(auto-fill, minmax(min(100%, 28rem), 1fr)); gap: 1rem; align-items: start }
.who { display: flex; align-items: center; gap: 0.75rem }
