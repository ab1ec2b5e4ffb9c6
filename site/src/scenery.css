.rulers { fill: #c9d3f5; font-size: 25px; }
.ground { fill: #fbf3df; }
.studs { stroke: #fff; stroke-opacity: .05; stroke-width: 26; stroke-linecap: round; }
.arrow { fill: var(--paint); stroke: var(--paint); stroke-width: 6; stroke-linejoin: round; }

.crates { fill: #b9824a; stroke: #7d5128; stroke-width: 5; stroke-linejoin: round; }
.crates path { fill: #a5703c; }

.passing-place rect { fill: #cdf0d6; stroke: var(--good); stroke-width: 5; stroke-dasharray: 14 8; }
.passing-place text { fill: var(--good); font-size: 48px; }

.shelf .back { fill: #56679f; stroke: #8496cf; stroke-width: 5; }
.shelf .plank { fill: #f0c277; }
.shelf text { font-size: 52px; }

.home rect { fill: color-mix(in srgb, var(--robot) 25%, white); stroke: var(--robot); stroke-width: 6; }
.home path { fill: var(--robot); }
.home text { fill: var(--ink); font-size: 19px; }
