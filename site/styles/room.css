/* The window as a whole: the parchment, with the desk beside it or, on a phone, below it. */

body {
  min-height: 100dvh;
  color: var(--candle);
  background: radial-gradient(ellipse at 38% 42%, #2c3354, var(--night) 72%) fixed, var(--night);
}

.paints { position: absolute; width: 0; height: 0 }

.scriptorium {
  display: grid;
  grid-template:
    "page ." 1fr
    "page header" auto
    "page brief" auto
    "page desk" auto
    "page ." 1fr / auto 23rem;
  justify-content: center;
  gap: 0 clamp(1.5rem, 4vw, 4rem);
  min-height: 100dvh;
  padding: 16px;
  color: var(--candle);
  background: none;
}

.scriptorium > header { grid-area: header; display: grid; gap: 0.7rem }
.scriptorium nav { display: flex; gap: 1.3rem }

.scriptorium nav button {
  padding: 0;
  min-height: 1.8rem;
  color: var(--candle-dim);
  font-size: 0.92rem;
  background: none;
  border: 0;
  box-shadow: none;
}

.scriptorium nav button:hover { color: var(--gold) }

.scriptorium h1 {
  margin: 0;
  font-size: 1.9rem;
  font-weight: 400;
  letter-spacing: 0.01em;
  white-space: nowrap;
}

.versal { display: inline-block; width: 1em; height: 1em; fill: currentColor }
h1 .versal { font-size: 1.5em; vertical-align: -0.1em; fill: url(#gold) }

.brief { grid-area: brief; margin: 1.1rem 0 }
.brief p { margin: 0 }
.caption { color: var(--gold); font-size: 0.8rem; letter-spacing: 0.14em; text-transform: uppercase }
.advice { font-size: 1.05rem; font-style: italic; line-height: 1.35 }
.brief .warning { margin-top: 0.6rem; padding-left: 0.6rem; color: #ffc9a8; border-left: 2px solid; line-height: 1.3 }

@media (max-width: 799px) {
  .scriptorium {
    grid-template: "header" auto "brief" auto "page" 1fr "desk" auto / minmax(0, 34rem);
    padding: 8px 8px 0;
  }

  .scriptorium > header { grid-template-columns: 1fr auto; align-items: center }
  .scriptorium nav { gap: 0 }
  .scriptorium nav button { width: 2.5rem; height: 2.3rem; font-size: 1.2rem }
  .scriptorium nav span { display: none }
  .scriptorium h1 { font-size: 1.25rem }
  .brief { margin: 0.3rem 0 0.6rem }
  .advice, .brief .warning { font-size: 0.92rem }
}
