.confetti { fill: var(--robot); transform-box: fill-box; transform-origin: center; }

@media (prefers-reduced-motion: no-preference) {
  .confetti { animation: fall 1.8s ease-in; }
}

@keyframes fall {
  to { translate: 40px 860px; rotate: 620deg; }
}
