.report { border: 3px solid transparent; outline: none; }
.report h2 { font-size: 1.4rem; }
.jam { border-color: var(--jam); background: #fff6f5; }
.jam h2 { color: var(--jam); }

.members { display: grid; gap: .35rem; margin: 0; padding: 0; list-style: none; }
.members li { display: flex; align-items: center; gap: .5rem; margin: 0; }
.members li::before { content: ""; flex: none; width: .9rem; height: .9rem; border: 2px solid var(--ink); border-radius: 50%; background: var(--robot); }
.members span { flex: 1; font-size: .95rem; }
.why { font-weight: 700; }
.bystander { color: #8a5200; font-size: .95rem; }

details { margin: 0; padding: 0; border: 0; }
summary { padding: .2rem 0; color: var(--primary-text); font-weight: 700; }
