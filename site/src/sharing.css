.sharing { width: min(32rem, 100% - 1rem); }
textarea { width: 100%; margin-top: .5rem; max-height: 6rem; font-size: .85rem; word-break: break-all; }
.row { margin-top: .75rem; }
