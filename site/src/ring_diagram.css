.ring-diagram { max-width: 100%; margin: 0 auto; }
.arc { fill: none; stroke: var(--jam); stroke-width: 8; stroke-linecap: round; stroke-linejoin: round; }
