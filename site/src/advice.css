.line { position: relative; display: grid; min-height: 2rem; margin-block: -.3rem; }
.advice { display: flex; align-items: center; margin: 0; padding: 0 .75rem; border-radius: 10px; font-size: .95rem; line-height: 1.25; }
.refused { background: var(--jam); color: white; font-weight: 700; }
.cleared { background: #ffd34e; font-weight: 700; }

/* An alert lies over the advice and takes no room, so that nothing moves under a finger. */
.alerts { position: absolute; inset: 0 0 auto; display: grid; }
.pinned > .advice { visibility: hidden; }
.pinned > .alerts { min-height: 100%; }

/* It stops at the edge of the window. The bottom leaves room for one that's longer than the advice. */
.pinned { position: sticky; top: .25rem; bottom: 1.5rem; z-index: 1; }

/* On a page that has been pinched larger, it's moved and shrunk to fit the top of what's in view. */
.pinned.zoomed > .alerts { position: fixed; min-height: 3rem; padding: .25rem; transform-origin: 0 0; }

@media (max-width: 78rem) {
  .advice { font-size: .9rem; }
}

@media (max-width: 42rem) {
  .line { min-height: 2.9rem; }
}
