.desk {
  grid-area: desk;
  display: grid;
  gap: 0.8rem;
  padding-top: 1.1rem;
  border-top: 1px solid #ffffff22;
}

.desk p { margin: 0 }

.gold { display: flex; align-items: center; gap: 0.45rem }
.gold p { margin-left: 0.3rem; color: var(--candle-dim); font-size: 0.9rem }

.gold .leaf {
  flex: none;
  width: 1.75rem;
  height: 1.75rem;
  background: var(--gold-leaf);
  box-shadow: 0 0 14px #e9bf4f55;
  rotate: -4deg;
  transition: box-shadow 0.4s, rotate 0.4s;
}

.gold .leaf:nth-child(even) { rotate: 5deg }
.gold .leaf.spent { background: none; border: 1px dashed #e9bf4f77; box-shadow: none; rotate: 0deg }

/* It has room for its longest message, so that the letters below it don't jump. */
.status-line { display: flex; align-items: center; min-height: 2.7em; line-height: 1.3 }
.status-line.notice { color: #ffc9a8 }

.alphabet { display: grid; grid-template-columns: repeat(7, 1fr); gap: 5px }

.alphabet button {
  display: grid;
  place-items: center;
  height: 2.75rem;
  padding: 0;
  font-size: 1.6rem;
  color: var(--candle);
  background: #ffffff10;
  border: 1px solid #ffffff1c;
  border-radius: var(--radius);
  transition: background 0.15s, color 0.15s;
}

.alphabet button:enabled:hover { color: var(--gold); background: #ffffff22 }
.alphabet button.used:enabled { color: var(--ink); background: var(--gold-leaf) }
.alphabet .scrape { grid-column: span 2; font-size: 1.2rem }
.alphabet .scrape:disabled { opacity: 0.35 }

.colophon { display: grid; gap: 1rem; place-content: center; justify-items: center; min-height: calc(11rem + 15px); text-align: center }
.colophon .won { font-size: 2.5rem }
.honors { display: grid; gap: 0.6rem; justify-items: center; animation: appear 1s }
.verdict { display: flex; align-items: center; gap: 0.5rem }
.verdict .seal { font-size: 2.8rem }
.result { color: var(--gold); font-size: 1.25rem; font-style: italic }

.onward {
  padding: 0.6rem 1.6rem;
  color: var(--ink);
  font-size: 1.1rem;
  font-weight: 600;
  background: var(--gold-leaf);
  border: 0;
}

.onward:hover { filter: brightness(1.08) }

.tools { display: flex; gap: 5px }

.offers { display: flex; flex-wrap: wrap; justify-content: center; gap: 0.7rem 5px; max-width: 19rem }
.offers button { flex: auto }
.offers .onward { flex-basis: 100% }
.by-hand { width: 100%; font-size: 0.85rem; font-weight: 400; color: #ffc9a8 }
.by-hand textarea { min-height: 0; resize: none }
.tools button { flex: auto }

.tools button, .offers button:not(.onward) {
  padding-inline: 0.4rem;
  font-size: 0.88rem;
  color: var(--candle);
  background: none;
  border: 1px solid #ffffff2e;
  box-shadow: none;
}

.tools button { gap: 0.25rem; padding-inline: 0.2rem }
.tools button:enabled:hover, .offers button:not(.onward):hover { background: #ffffff14 }
.tools button[aria-pressed="true"] { color: var(--gold); background: #e9bf4f22 }

@media (max-width: 799px) {
  .desk {
    grid-template-columns: auto 1fr;
    z-index: 5;
    gap: 5px;
    margin: 10px -8px 0;
    padding: 7px 8px 8px;
    background: var(--night);
  }

  .alphabet, .colophon, .tools { grid-column: 1 / -1 }
  .gold { gap: 4px; margin-right: 6px }
  .gold .leaf { width: 0.85rem; height: 0.85rem }
  .gold p { position: absolute; width: 1px; overflow: hidden; clip-path: inset(50%); white-space: nowrap }
  .status-line { font-size: 0.84rem; min-height: 2.6em }
  .alphabet { grid-template-columns: repeat(9, 1fr); gap: 3px }
  .alphabet button { height: 2.1rem; font-size: 1.25rem }
  .alphabet .scrape { grid-column: auto; font-size: 1rem }
  .colophon { gap: 0.4rem; min-height: calc(6.3rem + 6px) }
  .colophon .won { font-size: 1.25rem }
  .honors { display: flex; flex-wrap: wrap; align-items: center; justify-content: center; gap: 0 0.7rem }
  .verdict .seal { font-size: 2rem }
  .result { font-size: 1rem }
  .offers { max-width: none; gap: 7px }
  .offers .onward { flex-basis: auto; padding: 0 0.7rem; font-size: 0.9rem }
  .offers svg { display: none }
  .streak { font-size: 0.92rem }
  .offers .onward, .offers button:not(.onward), .tools button { min-height: 2.1rem }
  .offers button:not(.onward), .tools button { font-size: 0.8rem }
}

/* On a small phone, the tools keep to one row by doing without their icons. */
@media (max-width: 374px) {
  .tools svg { display: none }
}

/* The desk stays in reach while a long page scrolls, unless it would hide most of the window. */
@media (max-width: 799px) and (min-height: 520px) {
  html { scroll-padding-bottom: 13rem }
  .desk { position: sticky; bottom: 0 }
}
