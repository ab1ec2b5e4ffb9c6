.tries { display: grid; gap: .35rem; margin: 0; padding: 0; list-style: none; font-size: .95rem; }
.tries li { display: flex; align-items: center; gap: .5rem; margin: 0; }
.tries b { min-width: 1.5rem; border-radius: 1rem; background: #dfe7fa; text-align: center; }
.tries small { margin-inline-start: auto; white-space: nowrap; }
.done { color: var(--good); }
.stuck { color: var(--jam); }
.surprise { width: 2.4rem; text-align: center; }
