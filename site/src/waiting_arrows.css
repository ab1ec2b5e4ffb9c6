.jammed { fill: #ffc2c2; }

.waiting { fill: none; stroke-linecap: round; stroke-linejoin: round; }
.outline { stroke: white; stroke-width: 11; }
.line { stroke: var(--wait); stroke-width: 5; }
.in-ring .outline { stroke-width: 17; }
.in-ring .line { stroke: var(--jam); stroke-width: 10; }
