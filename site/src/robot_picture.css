.shadow { fill: #0003; }
.antenna, .lamp, .body { stroke: var(--ink); stroke-width: 3.5; }
.lamp, .body { fill: var(--robot); }
.wheel, .screen, .name { fill: var(--ink); }
.name { font-size: 18px; }

.eyes, .mouth { fill: none; stroke: #b9fff0; stroke-width: 3; stroke-linecap: round; }
.eyes { stroke-width: 8; transition: translate .2s; }
.looking-left { translate: -6px 0; }
.looking-right { translate: 6px 0; }
.looking-up { translate: 0 -3px; }
.looking-down { translate: 0 3px; }

.mood-patient :is(.eyes, .mouth) { stroke: #ffe08a; }
.mood-worried :is(.eyes, .mouth) { stroke: #ffb3b3; }
.mood-worried .lamp { fill: var(--jam); }

.box rect { fill: #ffe3b0; stroke: #7d5128; stroke-width: 3; }
.box text { font-size: 25px; }

@media (prefers-reduced-motion: no-preference) {
  .mood-worried { animation: fret .3s 4; }
}

@keyframes fret {
  25% { rotate: -5deg; }
  75% { rotate: 5deg; }
}
