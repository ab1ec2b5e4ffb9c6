.crew { display: grid; gap: .4rem; margin: 0; padding: 0; list-style: none; }
.crew li { display: flex; align-items: center; gap: .4rem; margin: 0; }
.crew svg { flex: none; width: 2.6rem; }
.crew p { display: grid; flex: 1; line-height: 1.25; }
.doing { color: #4b5478; font-size: .9rem; }

.order { position: relative; display: grid; place-items: center; width: 2.3rem; height: 2.3rem; border-radius: 10px; background: #fbf3df; font-size: 1.3rem; }
.delivered { background: #cdf0d6; }
.delivered::after { content: "✓"; position: absolute; right: -4px; bottom: -4px; width: 1rem; border-radius: 50%; background: var(--good); color: white; font-size: .7rem; line-height: 1rem; text-align: center; }
