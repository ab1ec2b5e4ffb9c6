.help { width: min(40rem, 100% - 1rem); max-width: none; }
header, .example { display: flex; align-items: center; justify-content: space-between; gap: 1rem; }
h2 { margin: 0; font-size: 1.4rem; }
.example { flex-wrap: wrap; padding: .75rem 1rem; border-radius: 16px; background: #fff0ee; }
.example p { flex: 1 1 14rem; margin: 0; }
.help :global(.shortcuts) { display: grid; grid-template-columns: repeat(auto-fit, minmax(14rem, 1fr)); column-gap: 2rem; }
