.toolbar, .arrows, .history { display: flex; align-items: center; gap: .4rem; }
.toolbar { flex-wrap: wrap; }
.toolbar :global(svg) { width: 1.3rem; height: 1.3rem; }
.toolbar .icon { width: 2.6rem; }
.toolbar button[aria-pressed=true] { background: #ffd34e; box-shadow: inset 0 0 0 3px var(--ink); }

.arrows { gap: 0; border-radius: var(--radius); background: white; }
.arrows > span { padding: 0 .35rem 0 .75rem; font-weight: 700; }
.arrows button span { display: flex; color: var(--paint); }
.arrows :global(svg) { fill: currentColor; }
.history { margin-inline-start: auto; }

/* A refusal takes the same room as the advice, so that the board doesn't move under a finger. */
.advice { display: flex; align-items: center; min-height: 2rem; margin: -.3rem 0; padding: 0 .75rem; border-radius: 10px; font-size: .95rem; line-height: 1.25; }
.refused { background: var(--jam); color: white; font-weight: 700; }

@media (max-width: 78rem) {
  .advice { font-size: .9rem; }
  .arrows > span { display: none; }
}

@media (max-width: 42rem) {
  .arrows > span { display: inline; }
  .advice { min-height: 2.9rem; }
  .toolbar > button { flex: 1 1 auto; order: 1; }
}
