@import "stet/look";
@palette { color: #d9a04a }

/* The gold and the dark green are each given once, and then at the opacities that they're used at. */
:root {
  --gold-rgb: 242 205 138;
  --gold: rgb(var(--gold-rgb));
  --gold-thumb: rgb(var(--gold-rgb) / calc(96 / 255));
  --gold-line: rgb(var(--gold-rgb) / calc(48 / 255));
  --gold-chosen: rgb(var(--gold-rgb) / calc(40 / 255));
  --gold-faint-line: rgb(var(--gold-rgb) / calc(24 / 255));
  --gold-hover: rgb(var(--gold-rgb) / calc(18 / 255));

  --green-rgb: 7 19 15;
  --green: rgb(var(--green-rgb));
  --green-panel: rgb(var(--green-rgb) / calc(232 / 255));
  --green-card: rgb(var(--green-rgb) / calc(216 / 255));
  --green-controls: rgb(var(--green-rgb) / calc(208 / 255));

  --serif: Georgia, serif;
}

html, body { margin: 0; height: 100%; overflow: hidden; background: #06140f; }
canvas { position: fixed; inset: 0; width: 100%; height: 100%; touch-action: none; cursor: pointer; }
canvas.can-grip { cursor: grab; }
canvas.gripping { cursor: grabbing; }
.marker {
  position: fixed; width: 1.5rem; height: 1.5rem; translate: -50% -50%; border-radius: 50%;
  outline: 2px solid #fff0c0; outline-offset: 0; box-shadow: 0 0 0 4px var(--green); pointer-events: none;
  z-index: 1;
}
.marker:not(:focus) { opacity: 0; }
.notice { position: fixed; inset: 45% 1rem auto; text-align: center; }

/* The bar lies over the mud, and lets presses through to the swamp except at its controls. */
.bar {
  position: fixed; inset: auto 0 0; padding: 1.5rem 1.5rem 0.9rem;
  display: grid; grid-template-columns: 1fr auto 1fr; align-items: center; gap: 0.5rem 1.5rem;
  font-size: 0.8125rem; line-height: 1.35; color: #b5c2b2;
  background: linear-gradient(transparent, #020807c0 70%);
  pointer-events: none; user-select: none;
}
.bar p { margin: 0.15rem 0 0; font-size: inherit; }
h1, h2 { margin: 0; font: italic 400 1.7rem/1.15 var(--serif); color: var(--gold); outline: none; }

.controls {
  display: flex; align-items: center; gap: 0.15rem; padding: 0.25rem 0.5rem 0.25rem 0.9rem;
  border: 1px solid var(--gold-line); border-radius: 2rem; color: var(--gold); background: var(--green-controls);
  pointer-events: auto;
}
.controls input { width: 7rem; min-width: 0; margin-inline: 0.4rem; }
.controls output { min-width: 2.9rem; white-space: nowrap; font-variant-numeric: tabular-nums; }
.controls button { border-radius: 50%; color: inherit; }
/* src/taps/crowd.stet relies on this, so that a touch begins on the button and not on its icon. */
.controls button svg { pointer-events: none; }
.controls button[aria-expanded=true] { background: var(--gold-line); }

.readings { display: block; justify-self: end; margin: 0; font-variant-numeric: tabular-nums; }
.readings div { display: flex; justify-content: space-between; gap: 1rem; min-width: 15rem; }
.readings dt, .readings dd { margin: 0; font: inherit; color: inherit; white-space: nowrap; }
.readings dd { color: var(--gold); }

.fish-card {
  position: fixed; top: 0.9rem; right: 0.9rem; width: 19.5rem; max-width: calc(100% - 1.8rem);
  display: grid; grid-template-columns: 1fr auto; align-items: center; gap: 0.3rem;
  padding: 0.4rem 0.8rem 0.6rem; border: 1px solid var(--gold-line); border-radius: 0.8rem;
  font-size: 0.8125rem; font-variant-numeric: tabular-nums; color: var(--gold); background: var(--green-card);
}
.fish-card p { margin: 0; }
.fish-card footer { grid-column: span 2; display: flex; flex-wrap: wrap; align-items: baseline; justify-content: space-between; column-gap: 0.5rem; }
.fish-card .company { font: italic 400 0.95rem/1.15 var(--serif); }
.gauge { grid-column: span 2; position: relative; height: 0.5rem; overflow: hidden; border-radius: 1rem; background: #ffffff20; }
.gauge div { position: absolute; height: 100%; }
.gauge .air { background: var(--lung); }
.gauge .mark { border-right: 2px solid var(--green); }

/* The roll hangs among the trees, and ends just above where the fish break the surface. */
.roll {
  position: fixed; top: 0.9rem; left: 0.9rem;
  width: clamp(21rem, 100% - 22.2rem, 25rem); max-height: calc(39% - 0.9rem);
  display: flex; flex-direction: column; overflow: hidden;
  border: 1px solid var(--gold-line); border-radius: 0.8rem; background: var(--green-panel);
  font-size: 0.75rem; line-height: 1.25; font-variant-numeric: tabular-nums; color: #b5c2b2;
  user-select: none;
}
main:has(.roll) .fish-card { max-width: calc(100% - 23.7rem); }
.roll header { display: flex; align-items: baseline; justify-content: space-between; padding: 0.4rem 0.8rem 0.3rem; }
.roll h2 { font-size: 1.05rem; white-space: nowrap; }
.roll ul {
  margin: 0; padding: 0 0 0.3rem; list-style: none; outline: none;
  overflow-y: auto; overscroll-behavior: contain; scrollbar-width: thin; scrollbar-color: var(--gold-thumb) transparent;
}
.roll li {
  position: relative; margin: 0; padding: 0.15rem 0.8rem; border-top: 1px solid var(--gold-faint-line); white-space: nowrap;
  display: grid; grid-template-columns: auto minmax(0, 1fr) auto 40%; align-items: baseline; column-gap: 0.45rem;
}
.roll .name { position: static; font: italic 400 0.95rem/1.15 var(--serif); color: var(--gold); background: none; outline: none; }
.roll .name::after { content: ""; position: absolute; inset: 0; cursor: pointer; }
.roll .name:focus-visible::after { outline: 2px solid #fff0c0; outline-offset: -2px; border-radius: 0.4rem; }
@media (pointer: coarse) { .roll li { padding-block: 0.35rem; } }
@media (hover: hover) { .roll li:hover { background: var(--gold-hover); } }
.roll li:has([aria-pressed=true]) { background: var(--gold-chosen); box-shadow: inset 3px 0 var(--gold); color: #e4e8d8; }
.roll .countdown { color: #e4e8d8; }
.roll .countdown.now { color: #ff9a80; }
.roll .sums { grid-area: 2 / 1 / 3 / 4; font-size: 0.6875rem; }

.roll .gulps { --ink: hsl(calc(47 - var(--build, 0.3) * 28) 72% 59%); }
.roll .strays .gulps { --ink: #a39f85; }
.roll .alone { --ink: #8fe3ff; }
.roll .caught { --ink: #ff5548; }
.strip { grid-area: 1 / 4 / 3; align-self: center; width: 100%; height: 1.875rem; overflow: visible; box-shadow: 0 1px var(--gold-line); }
.strip path { stroke: var(--ink); stroke-width: 2.3; }
.strip .caught { stroke: none; fill: var(--ink); }
.key { display: flex; gap: 0.6rem; margin: 0; font-size: 0.6875rem; white-space: nowrap; }
.key span::before { content: ""; display: inline-block; width: 3px; height: 0.55rem; margin-right: 0.3rem; background: var(--ink); }
.key .caught::before { width: 0.45rem; clip-path: polygon(0 0, 100% 0, 50% 100%); }

/* The handle points up at the heron. Its size and place come from src/press/heron_handle.stet. */
.heron-handle {
  position: fixed; aspect-ratio: 1; translate: -50% -50%; rotate: 45deg;
  border: 1px solid var(--gold); border-radius: 0 50% 50%; color: var(--gold); background: var(--green-panel);
  pointer-events: none;
}
.heron-handle svg { position: absolute; inset: 18%; width: 64%; height: 64%; rotate: -45deg; }

/* It's centered on its company, except that it stays inside the window and below the roll. */
.name-tag {
  position: fixed; width: 7rem; translate: -50% -50%;
  left: clamp(3.5rem, var(--x), 100% - 3.5rem); top: clamp(39% + 0.9rem, var(--y), 100% - 1rem);
  font: italic 400 1.25rem/1.3 var(--serif); text-align: center; white-space: nowrap; color: #fff0c0;
  text-shadow: 0 0 0.15rem #020807, 0 0 0.35rem #020807, 0 0 0.7rem #020807;
  pointer-events: none; user-select: none;
}

.news { position: fixed; inset: auto 0.9rem 5rem; display: grid; justify-items: center; gap: 0.3rem; pointer-events: none; }
.news p {
  margin: 0; padding: 0.3rem 1rem; border: 1px solid var(--gold-line); border-radius: 2rem;
  font: italic 400 1.05rem/1.25 var(--serif); color: #fff0c0; background: var(--green-panel);
}

.help { background: #0a1a16; font-size: 0.9rem; line-height: 1.5; pointer-events: auto; user-select: text; }
.help h2 { font-size: 1.4rem; }
.help p, .help dl { margin: 0.8rem 0; }
.legend { margin: 0; padding: 0; list-style: none; }
.legend li::before {
  content: ""; display: inline-block; width: 1.1rem; height: 0.5rem; margin-right: 0.6rem;
  border-radius: 50%; background: var(--lung);
}
.full { --lung: #62cdbd; }
.due { --lung: #fff0c0; }
.reserve { --lung: #ff5548; }

@media (width < 62rem) {
  .bar { grid-template-columns: minmax(0, 1fr) auto; padding: 1rem 0.75rem 0.6rem; font-size: 0.75rem; }
  .bar header { position: fixed; inset: 0 0 auto; padding: 0.6rem 0.9rem 1.6rem; background: linear-gradient(#020807c0 55%, transparent); }
  .controls { justify-self: start; max-width: 100%; gap: 0; }
  .controls button { width: 2rem; min-width: 0; padding-inline: 0; border-radius: 1rem; }
  h1 { font-size: 1.3rem; }
  .bar p { max-width: 23rem; }
  main:has(.roll) .bar header { opacity: 0; }
}

@media (width < 40rem) {
  .bar { grid-template-columns: minmax(0, 1fr); }
  .fish-card { top: 4.5rem; }
  .news { bottom: 7.75rem; }
  .controls { order: 1; }
  .controls, .readings { justify-self: center; }
}

/* This leaves the heron's legs to drag it by. */
@media (height < 30rem) {
  .roll { max-height: 29%; }
  .roll header { display: none; }
}

/* There's no room for the roll and the card side by side, so the card takes the readings' place. */
@media (width < 35rem) {
  .roll { inset: 0.5rem 0.5rem auto; width: auto; max-height: 26%; }
  .roll header, .roll li { padding-inline: 0.6rem; }
  main:has(.roll) .fish-card { inset: auto 0.5rem 4.4rem; width: auto; max-width: none; gap: 0.1rem; padding-block: 0.2rem 0.35rem; }
  main:has(.roll):has(.fish-card) .readings { opacity: 0; }
  main:has(.roll):has(.fish-card) .news { bottom: 9.75rem; }
}
