.controls { container-type: inline-size; display: flex; flex-wrap: wrap; align-items: center; gap: .5rem; }
.play { min-width: 6.5rem; }
.segmented button { font-size: 1.15rem; }
.counters { display: grid; margin: 0 0 0 auto; text-align: end; font-weight: 700; font-size: .9rem; line-height: 1.3; font-variant-numeric: tabular-nums; }

/* Each icon goes above its word, so that the counters keep their place in the row. */
@container (max-width: 56rem) {
  .controls > button { flex: 1 1 0; flex-direction: column; gap: 0; min-width: max-content; height: auto; padding: .35rem .25rem .2rem; font-size: .9rem; }
  .counters { min-width: 6.75rem; }
}

@media (max-width: 42rem) {
  .controls { column-gap: .3rem; }
  .controls > button { flex-basis: 17%; font-size: min(.9rem, 3.7vw); }
}
