.controls { display: flex; flex-wrap: wrap; align-items: center; gap: .5rem; }
.play { min-width: 6.5rem; }
.segmented button { font-size: 1.15rem; }
.counters { display: grid; margin: 0 0 0 auto; text-align: end; font-weight: 700; font-size: .9rem; line-height: 1.3; font-variant-numeric: tabular-nums; }

@media (max-width: 42rem) {
  .controls { column-gap: .3rem; }
  .controls > button { flex: 1 1 21%; flex-direction: column; gap: 0; min-width: 0; height: auto; padding: .35rem 0 .2rem; }
}
