.panel { outline: none; }
.puzzles { --star-size: 1.1rem; display: grid; grid-template-columns: repeat(auto-fill, minmax(min(11rem, 45%), 1fr)); gap: 1rem; margin: 0; padding: 0; list-style: none; }
.puzzles li { display: grid; grid-template: 1fr auto / 1fr auto; align-items: center; justify-items: start; margin: 0; }
.open { display: grid; grid-column: 1 / -1; grid-template-columns: minmax(0, 1fr); align-self: stretch; align-content: start; gap: .3rem; width: 100%; height: auto; text-align: start; white-space: normal; overflow-wrap: anywhere; cursor: pointer; }
.open > svg { width: 100%; height: auto; border: 4px solid var(--wall); border-radius: 12px; background: var(--wall); }
.open:hover > svg { border-color: #ffd34e; }

.starts button { justify-content: start; min-height: 2.6rem; }
.starts small { margin-inline-start: auto; font-weight: 400; }
