@import "stet/look";

@palette { color: #a3271c; gray: warm }

:root {
  --font-heading: Palatino, "Palatino Linotype", "Times New Roman", serif;
  --radius: 4px;
  --ink: #26201a;
  --faded-ink: #6b6050;
  --paper: #fffdf7;
  --parchment: #f3ecdc;
  --rule: #d9cdb4;
  --brass: #f2c14b;
  --lock: #a3271c;
  --stair: #1d5a85;
  --secret: #5c2f96;
  --pin: #1c7a55;
  --trail: #d9730d;
}

h2 { font-family: var(--font-heading); }

.app {
  display: grid;
  grid-template-columns: 15.5rem minmax(0, 1fr) auto;
  grid-template-rows: minmax(0, 1fr);
  height: 100dvh;
  background: var(--parchment);
  color: var(--ink);
}

/* The controls */

.controls {
  display: flex;
  flex-direction: column;
  gap: clamp(0.5rem, 6vh - 2.5rem, 1rem);
  padding: 1rem 1.25rem;
  overflow-y: auto;
  background: var(--ink);
  color: var(--parchment);
}

.controls h1 { margin: 0; font-size: clamp(1.15rem, 5vh - 1.15rem, 1.6rem); line-height: 1.1; }

/* The three words stand on a flight of steps. */
.controls h1 span {
  display: block;
  width: 2.75em;
  padding-left: 0.15em;
  border: solid var(--brass);
  border-width: 0 0 2px 2px;
  white-space: nowrap;
}
.controls h1 span:nth-child(1) { border-left: 0; }
.controls h1 span:nth-child(2) { margin-left: calc(2.75em - 2px); }
.controls h1 span:nth-child(3) { margin-left: calc(5.5em - 4px); }

.dials { display: grid; gap: clamp(0.3rem, 7vh - 3.25rem, 1rem) 1.5rem; }
.dial { --tint: var(--parchment); display: grid; grid-template-columns: 1fr auto; align-items: baseline; align-content: start; }
.dial label { font: 600 1.05rem var(--font-heading); }
.dial b { font: 700 1.3rem var(--font-heading); color: var(--tint); }
.dial input { grid-column: 1 / -1; width: 100%; height: 1.25rem; min-height: 0; margin: 0; }
.dial small { grid-column: 1 / -1; font-size: 0.78rem; color: #bdb19c; }
.dial-loops { --tint: #8fc3e6; }
.dial-locks { --tint: #f08b7f; }
.dial-secrets { --tint: #c5a6ee; }

/* The reason that they're off takes the place of the lines under them. */
.exploring .dial small { display: none; }
.why-off { margin: 0; font-size: 0.78rem; line-height: 1.3; color: var(--brass); }

.regrow-buttons { display: flex; gap: 0.25rem; align-items: center; }
.regrow { flex: 1; min-height: 2.75rem; background: var(--brass); color: var(--ink); font: 700 1.1rem var(--font-heading); }
.regrow:enabled:hover { background: #ffd873; }

.pin-count { display: flex; justify-content: space-between; align-items: center; min-height: 1.5rem; margin: -0.5rem 0 0; font-size: 0.82rem; color: #bdb19c; }
.pin-count button { color: var(--brass); }

.explore { flex: none; justify-content: start; border: 1px solid var(--brass); color: var(--brass); }

.take-away { display: flex; flex-wrap: wrap; gap: 0.4rem 0; justify-content: space-between; }
.take-away button:not(.small) { flex-basis: 100%; justify-content: start; }

.legend { margin: 0; padding: 0; list-style: none; font-size: 0.72rem; color: var(--ink); }
.legend li { display: flex; gap: 0.75em; align-items: center; white-space: nowrap; }
.legend svg { flex: none; width: 1.3em; overflow: visible; }
.controls .legend {
  display: grid;
  grid-template-columns: auto auto;
  gap: 0.4rem;
  margin-top: auto;
  padding: 0.6rem;
  border-radius: var(--radius);
  background: var(--parchment);
}

/* The board */

.presenting .board:first-child { grid-column: 1 / -1; height: 100dvh; }

.board { display: flex; flex-direction: column; gap: 0.6rem; padding: 1rem 1.25rem; overflow-y: auto; }
.cartouche h2 { margin: 0; font-size: 1.75rem; line-height: 1.15; }
.cartouche p { margin: 0; font: italic 1rem var(--font-heading); color: var(--faded-ink); }
.board-bar { display: flex; flex-wrap: wrap; gap: 0.5rem 1rem; align-items: center; justify-content: space-between; }
.board-bar [role="tablist"] { margin: 0; border: 0; box-shadow: none; }
.board-bar [role="tab"] { font: 600 1.05rem var(--font-heading); }

.paper {
  flex: 1;
  min-height: 18rem;
  margin: 0;
  padding: 0;
  container-type: size;
  border: 1px solid var(--rule);
  background: var(--paper);
  box-shadow: 0 2px 10px #4a38141f;
}
.paper .zoomable-frame { flex: 1; container-type: size; background: var(--paper); }
.paper .map { display: block; width: 100cqw; height: 100cqh; padding: 0.4rem; user-select: none; }

/* The zoom buttons have a strip of their own, along whichever edge the map can best spare. */
.paper .zoomable { display: flex; flex-direction: column; }
.paper .zoomable-buttons { position: static; align-self: end; margin: 0.25rem; }

@container (aspect-ratio > 1.3) {
  .paper .zoomable { flex-direction: row; }
  .paper .zoomable-buttons { flex-direction: column; }
}

.paper .stopped { height: 100cqh; }
.stopped { display: grid; place-content: center; justify-items: center; gap: 0.75rem; }
.stopped p { margin: 0; font: italic 1.75rem var(--font-heading); color: var(--ink); }

.target { cursor: pointer; }
.target .outline { fill: transparent; transition: fill 0.15s; }
.target:hover .outline { fill: #f2c14b26; }
.target.chosen .outline { fill: #f2c14b55; }
.target.pinned .outline { stroke: var(--pin); stroke-width: 18; stroke-linejoin: round; }
.target .pin { visibility: hidden; }
.target:is(:hover, .chosen, .pinned) .pin { visibility: visible; }
.target .pin circle { fill: var(--paper); stroke: var(--pin); stroke-width: 9; }
.target .pin path { fill: none; stroke: var(--pin); stroke-width: 10; stroke-linecap: round; stroke-linejoin: round; }
.target.pinned .pin circle { fill: var(--pin); stroke: var(--paper); }
.target.pinned .pin path { fill: var(--paper); stroke: var(--paper); }

.trail { fill: none; stroke: var(--trail); stroke-width: 22; stroke-linecap: round; stroke-dasharray: 0 40; opacity: 0.8; pointer-events: none; }

/* The three floors together */

.level { cursor: pointer; }
.slab { fill: #faf5e8; stroke: var(--faded-ink); stroke-width: 8; }
.slab-edge { fill: #b9ab8e; }
.level:hover .slab { fill: #fbefc9; }
.upright {
  font: 700 105px var(--font-heading);
  fill: var(--ink);
  stroke: var(--paper);
  stroke-width: 26;
  stroke-linejoin: round;
  paint-order: stroke;
  text-anchor: middle;
  dominant-baseline: central;
}
.upright.latest { fill: var(--paper); stroke: #c4600a; stroke-width: 90; }
.upright.label-notice { fill: var(--faded-ink); }
.level-title { font-size: 135px; text-anchor: start; }
.plumb { fill: var(--stair); pointer-events: none; }
.plumb line { stroke: var(--stair); stroke-width: 16; stroke-dasharray: 40 24; }
.plumb text { fill: var(--stair); stroke-width: 50; }

/* The order of discoveries */

.discoveries header { display: flex; flex-wrap: wrap; gap: 0 1rem; align-items: baseline; justify-content: space-between; }
.discoveries h3 { margin: 0; font: 700 1.05rem var(--font-heading); }
.discoveries p { margin: 0; font-size: 0.82rem; color: var(--faded-ink); }
.discoveries > div { overflow-x: auto; }
.discoveries .journey { min-width: 36rem; max-height: 11.5rem; }

.journey { display: block; width: 100%; font: 700 13px var(--font-heading); user-select: none; }
.journey text { fill: var(--ink); text-anchor: middle; dominant-baseline: central; }
.journey .way { fill: none; stroke: var(--ink); stroke-width: 1.5; }
.journey .way.stairs { stroke: var(--stair); stroke-width: 3; }
.journey .way.taken { stroke: var(--trail); stroke-width: 4; }
.journey .errand { fill: none; stroke: #a9801a; stroke-width: 1.5; stroke-dasharray: 3 4; }
.stop { cursor: pointer; }
.stop circle { fill: var(--paper); stroke: var(--ink); stroke-width: 1.5; }
.stop:is(:hover, .chosen) circle { fill: var(--brass); }
.key-token path { fill: var(--brass); stroke: var(--ink); }
.lock-token circle { fill: none; stroke: var(--lock); stroke-width: 2.5; }
.lock-token rect { fill: var(--lock); }
.lock-token text { fill: var(--paper); }

/* The room key */

.margin {
  width: clamp(18rem, 24vw, 26rem);
  padding: 1rem 0;
  overflow-y: auto;
  border-left: 1px solid var(--rule);
  background: var(--paper);
}
.margin > h2 { margin: 0 1rem 0.5rem; font-size: 1.3rem; }
.margin > p { margin: 0 1rem 0.75rem; font-size: 0.875rem; color: var(--faded-ink); }

.entries { margin: 0; padding: 0; list-style: none; }
.entry { position: relative; padding: 0.6rem 1rem 0.75rem; border-top: 1px solid var(--rule); }
.entry h3 { margin: 0; padding-right: 1.5rem; font: 700 1.1rem var(--font-heading); }
.entry.chosen { background: #fbefc9; }
.entry .pin { position: absolute; top: 0.3rem; right: 0.6rem; color: var(--faded-ink); }
.entry .pin[aria-pressed="true"] { background: var(--pin); color: var(--paper); }
.entry.secret h3 { color: var(--secret); }
.sight { margin: 0.1rem 0 0.3rem; font: italic 1rem/1.25 var(--font-heading); }
.note { display: flex; gap: 0.45em; margin: 0.2rem 0 0; font-size: 0.82rem; line-height: 1.35; color: var(--faded-ink); }
.note svg { flex: none; margin-top: 0.1em; }
.note-key { color: #7d5800; }
.note-lock { color: var(--lock); }
.note-stairs { color: var(--stair); }
.note-secret { color: var(--secret); }
.margin .note-pin { color: var(--pin); }
.note-finale { color: var(--ink); font-weight: 600; }
.bring-key { display: flex; flex-wrap: wrap; gap: 0.3rem; margin-top: 0.5rem; }
.bring-key :enabled { background: var(--paper); }
.bring-key .refusal { flex-basis: 100%; margin: 0; }

/* Exploring */

.margin > .party { position: sticky; top: -1rem; z-index: 1; margin: 0; padding: 0.5rem 1rem; background: #fbe3c4; color: var(--ink); font-weight: 600; }
.exploring .entry { scroll-margin-top: 2.5rem; }
.entry.latest { box-shadow: inset 4px 0 var(--trail); }
.their-number { padding: 0 0.45em; border: 1px solid var(--trail); border-radius: 1em; font-size: 0.82em; color: var(--ink); white-space: nowrap; }
.ways-out { display: grid; gap: 0.3rem; margin: 0.5rem 0 0; padding: 0; list-style: none; font-size: 0.82rem; }
.ways-out li { display: flex; flex-wrap: wrap; gap: 0.2rem 0.5rem; align-items: center; }
.ways-out :disabled { opacity: 0.7; }
.ways-out .untaken:enabled { border-color: var(--trail); background: #fbe3c4; }

/* Narrow screens */

@media screen and (width < 70rem) {
  .app { grid-template: auto / 15.5rem minmax(0, 1fr); height: auto; min-height: 100dvh; }
  .controls { grid-row: span 2; position: sticky; top: 0; height: 100dvh; }
  .app:not(.presenting) .paper { flex: none; min-height: 0; aspect-ratio: 9 / 8; }
  .margin { width: auto; border: 0; }
}

/* The map goes between the title and the dials, so that she can watch it as she turns them. */
@media screen and (width < 44rem) {
  .app { display: flex; flex-direction: column; gap: 1rem; background: var(--ink); }
  .controls { display: contents; }
  .app .controls > * { margin-inline: 1rem; }
  .app .controls h1 { order: -2; margin-top: 0.75rem; font-size: 1.1rem; }
  .board { order: -1; padding-inline: 0.6rem; background: var(--parchment); }
  .app:not(.presenting) .paper { aspect-ratio: 21 / 20; }
  .board-bar [role="tab"] { font-size: 0.92rem; }
  .cartouche h2 { font-size: 1.35rem; }
  .dials { grid-template-columns: 1fr 1fr; }
}

/* Paper */

.printout { display: none; }

@page { margin: 10mm; }
@page players { size: landscape; }

@media print {
  .app { display: block; height: auto; background: none; }
  .controls, .board, .margin, .toasts { display: none; }
  .printout { display: block; }
  .leaf + .leaf { break-before: page; }
  .leaf header { display: flex; align-items: baseline; justify-content: space-between; }
  .leaf header h2 { flex: none; margin: 0; font-size: 16pt; }
  .leaf header p, .cover > p { margin: 0; font: italic 11pt var(--font-heading); }
  /* The grid references are lettered for a map of this height, in ink/print_size.stet. */
  .leaf .map { display: block; width: 100%; max-height: 130mm; }
  .leaf .legend { display: flex; flex-wrap: wrap; gap: 1mm 1em; justify-content: center; margin: 2mm 0; font-size: 9pt; }
  .leaf .entries { columns: 3; column-gap: 5mm; }
  .leaf .entry { padding: 1mm 0; break-inside: avoid; }
  .leaf .entry h3 { padding: 0; font-size: 10pt; }
  .leaf .their-number { font-size: 9pt; }
  .leaf .sight { margin: 0; font-size: 9pt; line-height: 1.15; }
  .leaf .note { margin-top: 1pt; font-size: 9pt; line-height: 1.15; }
  .cover { display: grid; gap: 6mm; padding-top: 8mm; text-align: center; }
  .cover h3 { margin: 0; font: 700 13pt var(--font-heading); }
  .for-players { page: players; }
  .for-players .map, .cover .map { max-height: 168mm; }
}
