/* The paint and the gold. */

.pigment-0 { --pigment: var(--verdigris) }
.pigment-1 { --pigment: var(--lapis) }
.pigment-2 { --pigment: var(--vermilion) }
.pigment-3 { --pigment: var(--mulberry) }

.initial .letter { paint-order: stroke; stroke-linejoin: round }

.sketch .ground { fill: #8d827012; stroke: var(--lead); stroke-width: 0.7 }
.sketch .letter { fill: var(--vellum); stroke: var(--sepia); stroke-width: 1.8 }

.gilded .ground { fill: var(--pigment); stroke: var(--ink); stroke-width: 2.4 }
.gilded .tracery { fill: url(#tracery); opacity: 0.3 }
.gilded .edging { fill: none; stroke: url(#gold); stroke-width: 3 }
.gilded .letter { fill: url(#gold); stroke: #2a1703; stroke-width: 2.2 }

.won { display: flex; gap: 0.18em }

.tile {
  display: grid;
  padding: 0.16em;
  background: var(--pigment);
  border: max(1px, 0.05em) solid var(--gold);
}

.tile .versal { fill: url(#gold) }

.seal { flex: none; width: 1em; height: 1em; rotate: -9deg; filter: drop-shadow(0 1px 1px #0007) }
.seal .wax { fill: var(--vermilion); stroke: #7d1c10; stroke-width: 2 }
.seal .stamp { fill: #8f2214; stroke: #dd6a52; stroke-width: 2.5 }
.seal .device { fill: #d4543c; stroke: #64140a; stroke-width: 2 }

/* First the ground is painted, then the leaf falls on the letter, and then it's burnished. */
.gilded .ground, .gilded .tracery, .gilded .edging { animation: appear 0.6s backwards }
.gilded .letter { animation: gild 0.8s 0.45s backwards }
.gilded .gleam { fill: #fffbe6; opacity: 0; animation: gleam 1.1s 1.1s }

.flake {
  fill: url(#gold);
  opacity: 0;
  animation: settle 1.1s var(--delay) ease-out;
}

.underdrawing { fill: none; stroke: var(--lead); stroke-width: 0.7; opacity: 0.38 }

.stem {
  fill: none;
  stroke: #3f5f2c;
  stroke-width: 1.5;
  stroke-linecap: round;
  stroke-linejoin: round;
  stroke-dasharray: 1 2;
  animation: creep 0.7s var(--delay) ease-out backwards;
}

.sprout { stroke: #2a1703; stroke-width: 0.6; animation: unfurl 0.5s var(--delay) ease-out backwards }
.ivy, .petals { fill: var(--pigment) }
.bezant, .pigment-1 > .ivy, .pigment-3 > .ivy { fill: url(#gold) }
.pigment-0 > .petals { fill: var(--vermilion) }
.pigment-3 > .petals { fill: var(--lapis) }

@keyframes appear { from { opacity: 0 } }
@keyframes gild { from { fill-opacity: 0 } }
@keyframes gleam { 35% { opacity: 0.7 } }
@keyframes creep { from { stroke-dashoffset: 1.05 } }
@keyframes unfurl { from { scale: 0; rotate: -50deg } 70% { scale: 1.18 } }

@keyframes settle {
  from { opacity: 0; translate: var(--drift) -80px; rotate: var(--spin); scale: 1.5 0.7 }
  25%, 70% { opacity: 1 }
  75%, to { translate: 0 0; rotate: 0deg; scale: 1 }
}
