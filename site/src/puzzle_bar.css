header { --star-size: 1.1rem; display: flex; align-items: center; justify-content: space-between; gap: .5rem; }
h2 { min-width: 0; overflow-wrap: anywhere; }
.actions { display: flex; flex-wrap: wrap; gap: .4rem; }
.actions button { flex: 1 1 auto; gap: .3rem; min-height: 2.6rem; padding-inline: .5rem; }
.par { font-size: .95rem; }
