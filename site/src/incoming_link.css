.link-message { width: min(32rem, 100% - 1rem); }

.waiting { display: flex; flex-wrap: wrap; align-items: center; gap: .5rem; padding: .6rem .75rem; border-radius: 12px; background: #fff3c9; }
.waiting p { flex: 1 1 14rem; overflow-wrap: anywhere; }
