.board { position: relative; align-self: center; width: min(100%, var(--board-width)); border-radius: 20px; background: var(--wall); box-shadow: 0 5px 0 var(--ink); user-select: none; }
.board > svg { display: block; width: 100%; }

.route { fill: none; stroke: var(--robot); stroke-width: 7; stroke-linecap: round; stroke-dasharray: 0 12.5; }
.claim rect { fill: var(--robot); fill-opacity: .3; stroke: var(--robot); stroke-width: 5; }
.claim path { fill: var(--robot); stroke: var(--ink); stroke-width: 4; stroke-linecap: round; stroke-linejoin: round; }

.stranded { stroke: var(--jam); stroke-width: 9; stroke-opacity: .4; }
.lost-goal, .stray-arrow { fill: none; stroke: #ff5a6c; stroke-width: 10; }
.arrow-badge { fill: var(--paint); stroke: white; stroke-width: 3; stroke-linecap: round; stroke-linejoin: round; }

.from-left { --from: -100px 0; }
.from-right { --from: 100px 0; }
.from-up { --from: 0 -100px; }
.from-down { --from: 0 100px; }

@media (prefers-reduced-motion: no-preference) {
  .moving { animation: slide linear; }
  .claim { animation: appear .15s; }
}

@keyframes slide {
  from { translate: var(--from, 0 0); }
}

@keyframes appear {
  from { opacity: 0; }
}
