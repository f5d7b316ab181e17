@import "stet/look";

@palette { color: #f0b840; gray: cool }

:root {
  --night: #111a33;
  --panel: #0c1328;
  --raised: #1a2547;
  --line: #2a3760;
  --ivory: #f7e9cb;
  --faint: #aab3cf;
  --gold: #f0b840;
  --water: #25bfdc;
  --rose: #ee5a7c;
  --clay: #c07c52;
  --alarm: #ff8f85;
  --font-heading: "Iowan Old Style", "Palatino Linotype", Palatino, Georgia, "Liberation Serif", serif;
}

body { background: var(--night); }

/* The frame */

.app {
  display: grid;
  grid-template: "title toolbar" auto "title main" auto "tray main" minmax(0, 1fr) / 20rem minmax(0, 1fr);
  height: 100dvh;
  overflow: clip;
  color: var(--ivory);
  background: radial-gradient(circle at 60% 50%, #22335f, var(--night) 65%);
}

/* The garden runs on underneath all of these. */
h1, .toolbar, .tray, main > footer { z-index: 1; }

h1 {
  grid-area: title;
  margin: 0;
  padding: 1.25rem 1.25rem 1rem;
  background: var(--panel);
  border-right: 1px solid var(--line);
  color: var(--gold);
  font-size: 2.25rem;
  font-weight: 400;
  line-height: 1.05;
}

h1 small {
  display: block;
  color: var(--ivory);
  font-size: 0.5em;
  font-style: italic;
  letter-spacing: 0.02em;
}

.toolbar {
  grid-area: toolbar;
  display: flex;
  gap: 0.4rem;
  padding: 0.75rem 1rem 0;
}

.app button:not(.primary, .plain, .segmented *) { border: 1px solid var(--line); background: var(--night); }
.app button:not(.primary, .plain, .segmented *, :disabled):hover { background: var(--raised); }

main {
  grid-area: main;
  display: flex;
  flex-direction: column;
  min-height: 0;
}

main > footer {
  display: flex;
  align-items: end;
  justify-content: center;
  gap: 0.5rem;
  height: 3.25rem;
  padding: 0 0.75rem 0.6rem;
}

.advice {
  margin: 0;
  padding: 0.4rem 1rem;
  border-radius: 1.2rem;
  background: #0c1328e0;
  font-family: var(--font-heading);
  font-size: 1.15rem;
  line-height: 1.15;
  text-align: center;
}

.advice.refused { color: var(--alarm); }
.advice.long { font-size: 1rem; }
.turn-tip { padding: 0.3rem 0.7rem; border-radius: 1rem; background: #0c1328e0; color: var(--faint); }
main > footer button { flex: none; }

/* The tray */

.tray {
  grid-area: tray;
  display: flex;
  flex-direction: column;
  gap: 1.25rem;
  padding: 0.25rem 1.25rem 1.25rem;
  overflow-y: auto;
  background: var(--panel);
  border-right: 1px solid var(--line);
}

.tray h2 {
  width: 100%;
  margin: 0;
  color: var(--faint);
  font: 0.72rem var(--font-sans);
  letter-spacing: 0.1em;
  text-transform: uppercase;
}

.pieces {
  display: grid;
  grid-template-columns: repeat(6, minmax(0, 1fr));
  gap: 0.4rem;
}

.piece {
  grid-column: span 2;
  display: grid;
  justify-content: stretch;
  justify-items: center;
  gap: 0.3rem;
  padding: 0.6rem 0.1rem 0.45rem;
  border: 1px solid var(--line);
  border-radius: 0.7rem;
  background: var(--night);
  font-size: 0.72rem;
  text-align: center;
  touch-action: pan-y;
  user-select: none;
}

.piece:nth-child(-n + 2) { grid-column: span 3; }
.piece:nth-child(-n + 2) svg { width: 70%; }
.piece:hover { background: var(--raised); }
.piece svg { width: 80%; height: auto; aspect-ratio: 1; }

:is(.tray, .wall-settings) button[aria-pressed="true"] {
  background: var(--raised);
  box-shadow: inset 0 0 0 2px var(--gold);
  color: var(--gold);
}

.tools { display: flex; gap: 0.4rem; margin-top: -0.85rem; }
.tools button { flex: 1; gap: 0.3rem; padding-inline: 0.25rem; }

.repeats {
  display: flex;
  flex-wrap: wrap;
  align-items: center;
  justify-content: space-between;
  gap: 0.5rem 0.25rem;
}

.repeats p { margin: 1rem 0 0; color: var(--faint); font: italic 1.1rem/1.3 var(--font-heading); }
.segmented { background: var(--night); box-shadow: inset 0 0 0 1px var(--line); }
.segmented button { padding-inline: 0.6rem; }

.walling {
  display: grid;
  grid-template: "heading standing" auto "shape pave" auto "spans spans" auto / auto 1fr;
  align-items: center;
  gap: 0.4rem;
}

.walling h2 { grid-area: heading; }
.walling .wall-settings { display: contents; }
.walling .segmented { grid-area: shape; }
.walling .pave { grid-area: pave; }
.walling .spans { grid-area: spans; }
.walling .to-settings { display: none; }
.standing { grid-area: standing; margin: 0; font: 1rem/0.9rem var(--font-heading); text-align: right; white-space: nowrap; }
.standing.finished { color: var(--gold); }
.wall-settings, .spans { display: flex; flex-wrap: wrap; align-items: center; gap: 0.5rem 1rem; }
.spans label { display: flex; align-items: center; gap: 0.5rem; }
.spans input { width: 4.25rem; border-color: var(--line); background: var(--night); }

.totals { margin: auto 0 0; padding-top: 1rem; border-top: 1px solid var(--line); }

.legend {
  display: grid;
  gap: 0.35rem;
  padding-left: 0;
  font-family: var(--font-heading);
  font-size: 1.1rem;
  list-style: none;
}

.legend li::before {
  content: "";
  display: inline-block;
  width: 0.6em;
  height: 0.6em;
  margin-right: 0.65em;
  rotate: 45deg;
  background: var(--swatch);
}

.of-water { --swatch: var(--water); }
.of-beds { --swatch: var(--rose); }
.of-paths { --swatch: var(--ivory); }
.of-pieces { --swatch: var(--clay); }

/* Puzzles */

.piece, .choice { position: relative; }
.piece.spent > * { opacity: 0.35; }
.stock, .choice .badge { position: absolute; top: 0.25rem; right: 0.25rem; }
.stock { padding: 0 0.35rem; border-radius: 1rem; background: var(--gold); color: var(--panel); font-weight: 700; }

.puzzle { display: grid; gap: 0.5rem; }
.puzzle p { margin: 0; font: italic 1.15rem/1.25 var(--font-heading); }
.puzzle .goal { color: var(--water); font: 0.85rem/1.3 var(--font-sans); }
.puzzle.solved [role="status"] { color: var(--gold); }
.hinted { fill: #f0b84026; stroke: #fff; stroke-width: 7; stroke-dasharray: 0 14; stroke-linecap: round; }

/* The board */

.board { position: relative; flex: 1; min-height: 0; }

.board > svg {
  position: absolute;
  inset: 0;
  width: 100%;
  height: 100%;
  overflow: visible;
  will-change: transform;
}

.board > svg > * { pointer-events: none; }
#ground { cursor: crosshair; touch-action: none; outline-offset: -3px; user-select: none; }

.veil { fill: var(--panel); fill-opacity: 0.62; }
.dead-ends { fill: none; stroke: #ff2e4d; stroke-width: 12; stroke-linecap: round; }
.dead-ends .casing { stroke: #fff; stroke-width: 20; }
.would-fill { fill: none; stroke: #0f9fc0; stroke-width: 9; stroke-dasharray: 0 17; stroke-linecap: round; }
.board:has(.traced) > svg:not(#ground) { opacity: 0.5; }
.traced { fill: none; stroke: #ffe9a8; stroke-width: 15; stroke-linecap: round; }
.traced.wet { stroke: #6fe8ff; }
.traced .loose-ends { stroke-width: 36; }
.traced .underpasses { stroke: var(--night); stroke-width: 8; }
.phantom { opacity: 0.6; }
.copy-outlines { fill: none; stroke: #f0b84099; stroke-width: 2.5; }
.to-lift { fill: #0c132899; stroke: var(--alarm); stroke-width: 6; stroke-linejoin: round; }
.piece-outline, .to-pivot-on { fill: none; stroke: var(--gold); stroke-width: 6; stroke-linejoin: round; }
.piece-outline.refused { fill: #ff3b3059; stroke: var(--alarm); stroke-dasharray: 16 9; }
.pivot-mark path { stroke: var(--night); stroke-linecap: round; vector-effect: non-scaling-stroke; }
.pivot-mark .casing { stroke-width: 21; }
.pivot-mark .ring { stroke: #fff; stroke-width: 17; }
.pivot-mark .gap { stroke-width: 12; }
.pivot-mark .pin { stroke: var(--gold); stroke-width: 5; }

/* When a ribbon closes, a crest of foam runs round it as it turns blue. */

.gush { fill: none; stroke: #e6fcff; stroke-width: 10; stroke-linecap: round; stroke-dasharray: 8 42; opacity: 0; }

@media (prefers-reduced-motion: no-preference) {
  .gush { animation: gush 1.6s ease-out; }
  #garden .water { animation: fill-with-water 1.2s ease-out; }
  #garden .flowers { animation: bloom 0.9s ease-out; }
}

@keyframes gush { from { opacity: 1; stroke-dashoffset: 50; } 60% { opacity: 0.8; } }
@keyframes fill-with-water { from { stroke: var(--ivory); } }
@keyframes bloom { from { scale: 0.1; rotate: -60deg; } }

/* Dialogs */

dialog.titled {
  width: min(50rem, 100vw - 1.5rem);
  max-width: none;
  border: 1px solid var(--line);
  background: var(--panel);
  color: var(--ivory);
}

dialog.titled > header { display: flex; align-items: center; justify-content: space-between; }
dialog.titled h2 { color: var(--gold); font: 1.9rem var(--font-heading); }

dl.shortcuts { display: grid; grid-template-columns: repeat(auto-fill, minmax(12rem, 1fr)); column-gap: 2rem; }
dl.shortcuts > * { border: 0; }

.choices { display: grid; grid-template-columns: repeat(auto-fill, minmax(9rem, 1fr)); gap: 0.6rem; }

.choices.of-puzzles { grid-template-columns: repeat(auto-fill, minmax(max(9rem, 30%), 1fr)); }

.choice {
  display: grid;
  align-content: start;
  justify-content: stretch;
  gap: 0.3rem;
  padding: 0.6rem;
  border: 1px solid var(--line);
  border-radius: 0.7rem;
  background: var(--night);
  text-align: center;
}

.choice:hover { border-color: var(--gold); background: var(--raised); }
.choice .thumbnail { width: 100%; height: 9rem; }
.choice strong { font: 1.1rem var(--font-heading); }

dialog.titled:has(.wall-settings) { width: min(24rem, 100vw - 1.5rem); }

/* In a short window, the tray closes up to keep the totals in sight, and then the motto goes. */

@media (height < 54rem) {
  .tray { gap: 0.75rem; padding-bottom: 0.75rem; }
  .tools { margin-top: -0.35rem; }
  .repeats p { margin-top: 0.25rem; }
}

@media (height < 49rem) {
  .repeats p { display: none; }
}

@media (max-width: 58rem) {
  .toolbar button span { display: none; }

  /* This grows upward, so it keeps to the left of the zoom buttons. */
  .advice.long { max-width: calc(100% - 6.5rem); margin-right: auto; font-size: 0.9rem; }
}

@media (max-width: 44rem) {
  .app { grid-template-columns: 16rem minmax(0, 1fr); }
  h1 { padding-block: 0.5rem; font-size: 1.5rem; }
  .tools button { font-size: 0.85rem; }
  .toolbar { gap: 0.2rem; padding-inline: 0.4rem; }
  .toolbar button { width: 2.3rem; min-width: 0; padding: 0; }
}

/* On a phone, either way up, the wall's settings are behind a button. */

@media (width <= 60rem) and (height <= 30rem), (max-width: 52rem) and (orientation: portrait), (max-width: 34rem) {
  .walling { display: flex; gap: 0.4rem; width: 100%; }
  .walling h2, .walling .wall-settings { display: none; }
  .walling .to-settings { display: inline-flex; }
  .walling button { padding-inline: 0.5rem; }
  .standing { order: 1; margin-left: auto; font-size: 0.85rem; }
}

/* On a sideways phone, all of the tray fits beside the board. */

@media (34rem < width <= 60rem) and (height <= 30rem) {
  .app {
    grid-template-areas: "title toolbar" "tray toolbar" "tray main";
    grid-template-rows: 1.6rem auto minmax(0, 1fr);
  }

  h1 { padding: 0.4rem 0.5rem 0; font-size: 1.1rem; }
  h1 small { display: inline; font-size: 0.8em; }

  .tray { justify-content: space-between; gap: 0.25rem; padding: 0.4rem 0.5rem; }
  .tray h2 { font-size: 0.65rem; }
  .pieces { grid-template-columns: repeat(5, minmax(0, 1fr)); gap: 0.15rem; }

  .pieces .piece:nth-child(n) {
    grid-column: auto;
    align-content: start;
    gap: 0.15rem;
    padding: 0.25rem 0;
    font-size: 0.6rem;
    line-height: 1.15;
  }

  .piece:nth-child(n) svg { width: min(70%, 10dvh); }
  .stock { position: static; order: -1; }
  .tools { gap: 0.25rem; margin: 0; }
  .repeats, .puzzle { gap: 0.25rem; }
  .repeats label { gap: 0.25rem; font-size: 0.8rem; }
  .segmented button { padding-inline: 0.45rem; }
  .repeats p, .puzzle:not(.solved) [role="status"] { display: none; }
  .puzzle p { font-size: 1rem; }
  .puzzle .goal { font-size: 0.72rem; }
  .puzzle .row { flex-wrap: nowrap; gap: 0.4rem; }
  .puzzle button { flex: 1; padding-inline: 0.25rem; }
  .totals { grid-template-columns: auto auto; gap: 0 0.5rem; margin: 0; padding-top: 0.25rem; font-size: 0.8rem; }
  .totals li::before { margin-right: 0.4em; }

  /* Long advice grows upward, so the zoom buttons keep to the top. */
  .board .zoomable-buttons { flex-direction: column; top: 0.5rem; bottom: auto; }
  main > footer { gap: 0.25rem; padding: 0 0.4rem 0.4rem; }
  main > footer button { padding-inline: 0.5rem; }
  .advice { padding-inline: 0.6rem; font-size: 0.9rem; }
}

/* On the shortest, the title is there only for screen readers. */

@media (34rem < width <= 60rem) and (height < 22.5rem) {
  .app { grid-template-rows: 0 auto minmax(0, 1fr); }
  h1 { padding: 0; font-size: 0; }
}

/* On an upright phone, the tray goes under the board. If they don't both fit, the page scrolls. */

@media (max-width: 52rem) and (orientation: portrait), (max-width: 34rem) {
  .app {
    grid-template: "title toolbar" auto "main main" minmax(13rem, 1fr) "tray tray" auto / auto minmax(0, 1fr);
    height: auto;
    min-height: 100dvh;
    background: radial-gradient(circle at 50% 40%, #22335f, var(--night) 65%);
  }

  h1 { padding: 0.5rem 0 0.5rem 0.6rem; border: 0; font-size: 1.1rem; white-space: nowrap; }
  h1 small { font-size: 0.7em; }
  .toolbar { align-items: center; justify-content: end; gap: 0.2rem; padding: 0 0.4rem; background: var(--panel); }
  .toolbar button { width: 2.3rem; min-width: 0; padding: 0; }
  .advice { font-size: 1rem; }
  .turn-tip { display: none; }

  .tray { flex-flow: row wrap; justify-content: space-between; gap: 0.5rem 0.25rem; padding: 0.6rem; border: 0; }
  .pieces { width: 100%; grid-template-columns: repeat(5, minmax(0, 1fr)); gap: 0.25rem; }
  .pieces .piece:nth-child(n) { grid-column: auto; font-size: 0.6rem; touch-action: none; }
  .piece svg { max-width: 4rem; }
  .tools { gap: 0.25rem; margin: 0; }
  .tools button { padding-inline: 0.45rem; font-size: 0.85rem; }
  .puzzle { display: contents; }
  .puzzle p { order: 1; width: 100%; font-size: 1rem; }
  .puzzle h2, .tools svg, .repeats h2, .repeats p { display: none; }
  .repeats label { gap: 0.25rem; font-size: 0.8rem; }
  .segmented button { padding-inline: 0.45rem; }

  .totals { display: flex; flex-wrap: wrap; justify-content: space-between; width: 100%; padding-top: 0.5rem; font-size: 0.8rem; }
  .totals li::before { margin-right: 0.4em; }
}

@media (max-width: 22rem) {
  h1 { font-size: 0.9rem; }
  .toolbar button { width: 2rem; }
}
