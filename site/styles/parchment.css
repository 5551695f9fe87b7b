/* The sizes that come from art/layout.stet are plain numbers, and --unit turns them into lengths. */

.parchment {
  grid-area: page;
  position: relative;
  align-self: center;
  container-type: inline-size;
  width: min(clamp(400px, (100dvh - 32px) * var(--page-width) / var(--page-height), 660px), 100vw - 28rem);
  color: var(--ink);
  background:
    radial-gradient(circle at 12% 88%, #b98a4522, transparent 26%),
    radial-gradient(circle at 86% 14%, #b98a451c, transparent 30%),
    var(--vellum);
  border-radius: 3px 7px 6px 3px;
  box-shadow: inset 0 0 46px #a9793555, 3px 3px 0 #cdbb92, 6px 6px 0 #a8966e, 0 24px 60px #000a;
  user-select: none;
  -webkit-user-select: none;
}

.parchment > * { --unit: calc(100cqw / var(--page-width)) }
.parchment > svg { position: relative; z-index: 1; display: block; width: 100%; height: auto; overflow: visible; pointer-events: none }

.parchment h2 {
  position: absolute;
  inset: calc(var(--unit) * (var(--head-height) - 33)) 0 auto;
  margin: 0;
  color: var(--vermilion);
  font-size: calc(var(--unit) * 19);
  font-style: italic;
  font-weight: 400;
  line-height: 1.2;
  text-align: center;
}

.rows {
  --row: calc(var(--unit) * var(--row-height));
  --margin: calc(var(--unit) * (var(--initials-right) - var(--text-left)));
  position: absolute;
  top: calc(var(--unit) * var(--head-height));
  left: calc(var(--unit) * var(--text-left));
  width: calc(var(--unit) * (var(--text-right) - var(--text-left)));
}

.rows ol { margin: 0; padding: 0; list-style: none }
.rows li { display: grid; grid-template-columns: var(--margin) 1fr; height: var(--row); margin: 0; counter-increment: line }

.rows button {
  position: relative;
  display: block;
  min-width: 0;
  min-height: 0;
  padding: 0;
  color: inherit;
  background: none;
  border: 0;
  border-radius: 0;
  box-shadow: none;
  opacity: 1;
}

.rows button:focus-visible { outline: 2px solid var(--lapis); outline-offset: -2px }

/* The ring goes over an initial, and has a pale lining so that it shows on any paint. */
.rows .margin:focus-visible { z-index: 3; box-shadow: inset 0 0 0 5px var(--vellum) }

.margin:enabled, .line:enabled:not(.inked) .grip { touch-action: none }
.margin:enabled:not(.bare) { cursor: ns-resize }

/* A scribe left a blank box for each missing initial. */
.margin.bare::before {
  content: "+";
  position: absolute;
  inset: calc(var(--unit) * 4);
  display: grid;
  place-items: center;
  color: #8d827099;
  font-size: calc(var(--unit) * 18);
  border: 1px dashed #8d827088;
}

.margin.bare::after {
  content: counter(line);
  position: absolute;
  top: calc(var(--unit) * 6);
  left: calc(var(--unit) * 9);
  color: var(--lead);
  font-size: calc(var(--unit) * 11);
  line-height: 1.2;
}

.margin.bare:hover::before { color: var(--sepia); background: #e9bf4f26 }
.margin.bare[aria-pressed="true"]::before { content: none }

.mark {
  position: absolute;
  z-index: 2;
  top: calc(var(--row) * var(--top));
  width: var(--margin);
  height: calc(var(--row) * var(--rows));
  border: 2px solid var(--lapis);
  border-radius: 3px;
  pointer-events: none;
  transition: top 0.1s, height 0.1s;
}

/* The tabs at the top and bottom show that either end can be pulled. */
.mark::before {
  content: "";
  position: absolute;
  inset: -5px calc(50% - 15px);
  border-block: 7px solid var(--lapis);
  border-radius: 3px;
}

.mark.blank { display: grid; place-items: center; background: #e9bf4f2e }

.mark.blank::after {
  content: "?";
  color: #c4921f;
  font-size: min(var(--row) * var(--rows) * 0.62, var(--margin));
  line-height: 1;
  animation: beckon 1.6s ease-in-out infinite alternate;
}

@keyframes beckon { to { opacity: 0.45 } }

/* A line that can move is on a slip of its own, and an inked one is written on the page itself. */
.slip {
  position: absolute;
  inset: calc(var(--unit) * 4) 0;
  display: flex;
  flex-wrap: wrap;
  align-content: center;
  align-items: center;
  gap: 0 calc(var(--unit) * 3);
  padding-inline: calc(var(--unit) * 6) calc(var(--unit) * 27);
  color: var(--sepia);
  background: #fffaeacc;
  border-radius: 2px;
  box-shadow: 0 1px 2px #5b3d1a55;
  translate: 0 calc(var(--row) * var(--shift));
  transition: background 0.6s, box-shadow 0.3s, color 0.6s, translate 0.18s;
  animation: slide 0.3s ease-out;
}

@keyframes slide { from { translate: 0 calc(var(--row) * var(--came-from)) } }

.held .slip { z-index: 3; transition: none }

.line:enabled { cursor: grab }
.line.inked:enabled { cursor: not-allowed }
.line[aria-pressed="true"] .slip, .held .slip { background: #fff; box-shadow: 0 0 0 2px var(--lapis), 0 5px 12px #5b3d1a77 }
.inked .slip, .line:disabled .slip { color: var(--ink); background: none; box-shadow: none }

.ending { font-size: calc(var(--unit) * 22); letter-spacing: 0.04em; line-height: 0.8 }
.crowded .ending { font-size: calc(var(--unit) * 18); letter-spacing: 0 }
.inked .ending { font-weight: 700 }
.wrong .ending { text-decoration: underline wavy var(--vermilion) 1px; text-underline-offset: 0.16em }

.flower, .grip { display: grid; flex: none; place-items: center; font-size: calc(var(--unit) * 14) }
.flower { color: var(--vermilion) }
.grip { position: absolute; inset: 0 0 0 auto; width: calc(var(--unit) * 24); color: var(--lead) }
.inked .grip { color: var(--ink) }
.line:disabled .grip { visibility: hidden }

/* Fonts differ in width, so a word that has no room beside its ending drops below it. */
.aside {
  flex: 1;
  color: var(--verdigris);
  padding-right: 1px;
  font-size: calc(var(--unit) * 14);
  font-style: italic;
  line-height: 1;
  text-align: right;
}

.wrong .aside { color: var(--vermilion) }

.gloss {
  flex: 1;
  color: var(--lapis);
  font-size: calc(var(--unit) * 13);
  line-height: 1;
  text-align: right;
  white-space: normal;
  word-spacing: -0.08em;
}

@media (max-width: 799px) {
  .parchment { width: 100%; align-self: start; box-shadow: inset 0 0 32px #a9793555 }
  .slip { inset-block: calc(var(--unit) * 2) }
  .gloss { font-size: max(12px, var(--unit) * 13); word-spacing: -0.12em }
}
