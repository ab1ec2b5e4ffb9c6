/* The editor has a second row of tools, so its board is a little smaller. */
.editor { --board-width: max(31rem, (100dvh - 18.5rem) * 1.526); }

.palette, .kind, .controls { display: flex; flex-wrap: wrap; align-items: center; gap: .4rem .6rem; }
.kind { gap: 0; border-radius: var(--radius); background: white; }
.kind button { gap: 0; padding: 0 .25rem; }
.kind span { padding-inline: .4rem; }
.kind svg { width: 2.1rem; height: 2.1rem; border-radius: 6px; background: var(--wall); }
.editor :global(.pad button) { border: 1px solid #8496cf55; }
.editor :global(.pad button)::before { inset: -1px; }
.undo { margin-inline: auto 0; }

.to-mend { flex: 1 1 12rem; display: flex; align-items: center; min-height: 2.6rem; margin: 0; padding: .2rem .75rem; border-radius: 12px; background: #fff3c9; font-weight: 700; line-height: 1.25; }
.ready { background: #cdf0d6; }
.caution { margin: 0; background: #fff3c9; font-size: .95rem; }
