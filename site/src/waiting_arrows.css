.jammed { fill: #ffc2c2; }

.waiting { fill: none; stroke-linecap: round; stroke-linejoin: round; }
.outline { stroke: white; stroke-width: 11; }
.line { stroke: var(--wait); stroke-width: 5; }
.in-ring .outline { stroke-width: 17; }
.in-ring .line { stroke: var(--jam); stroke-width: 10; }

/* A robot is still sliding onto its square when it starts to wait, so its arrow comes in gently. */
@media (prefers-reduced-motion: no-preference) {
  .waiting { animation: come-in .4s ease-in; }
}

@keyframes come-in {
  from { opacity: 0; }
}
