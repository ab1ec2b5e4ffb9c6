@import "stet/look";

@palette { color: #3451c6 }

:root {
  --font-sans: ui-rounded, "Nunito", "Trebuchet MS", "Liberation Sans", system-ui, sans-serif;
  --font-size: 16px;
  --radius: 12px;
  --ink: #1b2348;
  --wall: #2c3868;
  --paint: #3f63e0;
  --good: #1c7d43;
  --jam: #d6263b;
  --wait: #b26a00;
}

.control-room { min-height: 100dvh; background: #dfe7fa; color: var(--ink); }
button { font-weight: 700; }
svg text { text-anchor: middle; dominant-baseline: central; font-weight: 700; }

/* Anything that belongs to a robot takes its color from one of these. */
.robot-0 { --robot: #ff9142; }
.robot-1 { --robot: #4db2ff; }
.robot-2 { --robot: #69c94f; }
.robot-3 { --robot: #b78cff; }
.robot-4 { --robot: #f2c418; }
.robot-5 { --robot: #ff86bd; }
.robot-6 { --robot: #2ecfbe; }
.robot-7 { --robot: #c29a80; }

.top { display: flex; flex-wrap: wrap; align-items: center; gap: .5rem 1.5rem; padding: .5rem 1.25rem; background: var(--ink); color: white; }
.top h1 { display: flex; align-items: center; gap: .6rem; margin: 0 auto 0 0; font-size: 1.4rem; font-weight: 800; }
.top h1 svg { width: 2.75rem; padding: .2rem; border-radius: 12px; background: #fbf3df; }

.top [role=tablist] { gap: .35rem; border: 0; box-shadow: none; overflow: visible; }
.top [role=tab] { flex-direction: column; justify-content: center; gap: 0; width: 3.25rem; height: 2.9rem; margin: 0; padding: 0; border: 0; border-radius: 12px; background: var(--wall); color: white; font-size: 1.1rem; font-weight: 800; line-height: 1.15; box-shadow: none; }
.top [role=tab]:last-child { position: relative; flex: none; width: 4rem; }
.my-puzzles { position: absolute; inset: 0; display: grid; place-items: center; font-size: .85rem; text-align: center; white-space: normal; }
.top [role=tab][aria-selected=true] { background: #fbf3df; color: var(--ink); }
.help-button { height: 2.9rem; background: none; color: white; }
.help-button:hover { background: var(--wall); }
.top :focus-visible { outline: 3px solid #ffd34e; outline-offset: 1px; }

/* The board is as wide as it can be while its tools and controls still fit in the window. */
.level { --board-width: max(34rem, (100dvh - 15.5rem) * 1.526); display: grid; grid-template-columns: minmax(0, max(49rem, var(--board-width))) minmax(20rem, 25rem); justify-content: center; align-items: start; gap: 1.25rem; margin: 0; padding: 1rem 1.25rem; }
.panels { display: grid; grid-template-columns: minmax(0, 1fr); gap: .75rem; }

/* An alert only stays on the screen while the box round it does, so that box is as long as the page. */
.storeroom { display: flex; flex-direction: column; align-self: stretch; gap: .75rem; }

:is(.toolbar, .controls) button { min-height: 2.6rem; }
:where(.toolbar button, .controls > button:not(.primary)) { background: white; color: var(--ink); }
:where(.toolbar button, .controls > button:not(.primary)):enabled:hover { background: #fff3c9; }
.toolbar button[aria-pressed=true] { background: #ffd34e; box-shadow: inset 0 0 0 3px var(--ink); }

@media (max-width: 78rem) {
  .level { grid-template-columns: minmax(0, 1fr) 19.5rem; gap: .75rem; padding-inline: .75rem; }
  :is(.toolbar, .controls) > button { gap: .3rem; padding-inline: .5rem; font-size: .9rem; }
}

@media (max-width: 62rem) {
  .level { display: flex; flex-direction: column; align-items: stretch; max-width: 51rem; margin-inline: auto; padding: .75rem .5rem; }
  .storeroom { display: contents; }
}

/* The board stays in view while a long explanation scrolls beside it. */
@media (min-width: 62.01rem) and (min-height: 38rem) {
  .storeroom { position: sticky; top: 1rem; align-self: start; }
}

@media (max-width: 52rem) {
  .top { padding-inline: .5rem; column-gap: .5rem; }
  .top [role=tablist] { flex: 1 1 100%; min-width: 0; gap: .25rem; }
  .top [role=tab] { --star-size: min(.8rem, 3vw); flex: 1; width: auto; min-width: 0; }
}

.panel { display: grid; gap: .6rem; padding: 1rem; border-radius: 20px; background: white; box-shadow: 0 4px 0 #1b23481f; }
.panel :is(h2, p) { margin: 0; }
.panel h2 { font-size: 1.1rem; font-weight: 800; }
