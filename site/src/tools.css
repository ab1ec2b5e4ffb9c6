.toolbar, .arrows, .history { display: flex; align-items: center; gap: .4rem; }
.toolbar { flex-wrap: wrap; }
.toolbar :global(svg) { width: 1.3rem; height: 1.3rem; }
.toolbar .icon { width: 2.6rem; }

.arrows { gap: 0; border-radius: var(--radius); background: white; }
.arrows > span { padding: 0 .35rem 0 .75rem; font-weight: 700; }
.arrows button span { display: flex; color: var(--paint); }
.arrows :global(svg) { fill: currentColor; }
.history { margin-inline-start: auto; }

@media (max-width: 78rem) {
  .arrows > span { display: none; }
}

@media (max-width: 42rem) {
  .arrows > span { display: inline; }
  .toolbar > button { flex: 1 1 auto; order: 1; }
}
