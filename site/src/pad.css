/* These fractions leave out the margins of the board's picture, which is 1160 by 760. */
.pad { position: absolute; inset: calc(100% * 40 / 760) calc(100% * 20 / 1160) calc(100% * 20 / 760) calc(100% * 40 / 1160); display: grid; grid-template: repeat(7, 1fr) / repeat(11, 1fr); }
.painting { touch-action: none; }
.pad button { position: relative; min-width: 0; min-height: 0; height: auto; padding: 0; border-radius: 10%; background: none; cursor: pointer; }

/* A press on a rounded corner is still on that square. */
.pad button::before { content: ""; position: absolute; inset: 0; }
.pad button:focus-visible { outline: 4px solid #ffd34e; outline-offset: -2px; box-shadow: 0 0 0 5px var(--ink); }

@media (hover: hover) {
  .pad button:hover { background: #ffd34e33; box-shadow: inset 0 0 0 3px #ffd34e; }
}
