.report { border: 3px solid transparent; outline: none; }
.report h2 { font-size: 1.4rem; }
.jam { border-color: var(--jam); background: #fff6f5; }
.jam h2 { color: var(--jam); }
.finished { --star-size: 3rem; border-color: var(--good); background: #f3fcf5; text-align: center; }
.finished h2 { color: var(--good); }

.report > button { justify-self: stretch; min-height: 2.6rem; }
.report > button:not(.primary) { background: white; box-shadow: inset 0 0 0 2px #c5d0ee; }
.next { padding: .6rem .75rem; border-radius: 12px; background: #fff3c9; }
.target { --star-size: 1rem; display: flex; align-items: center; gap: .5rem; font-size: .95rem; }

.members { display: grid; gap: .35rem; margin: 0; padding: 0; list-style: none; }
.members li { display: flex; align-items: center; gap: .5rem; margin: 0; }
.members li::before { content: ""; flex: none; width: .9rem; height: .9rem; border: 2px solid var(--ink); border-radius: 50%; background: var(--robot); }
.members span { flex: 1; font-size: .95rem; line-height: 1.25; text-wrap: pretty; }
.members button { min-height: 2rem; background: white; box-shadow: inset 0 0 0 2px var(--robot); }
.why { font-weight: 700; }
.bystander { color: #8a5200; font-size: .95rem; }

details { margin: 0; padding: 0; border: 0; }
summary { padding: .2rem 0; color: var(--primary-text); font-weight: 700; }
