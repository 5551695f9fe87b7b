/* The paint and the gold. */

.pigment-0 { --pigment: var(--verdigris) }
.pigment-1 { --pigment: var(--lapis) }
.pigment-2 { --pigment: var(--vermilion) }
.pigment-3 { --pigment: var(--mulberry) }

.initial .letter { paint-order: stroke; stroke-linejoin: round }

.sketch .ground { fill: #8d827012; stroke: var(--lead); stroke-width: 0.7 }
.sketch .letter { fill: var(--vellum); stroke: var(--sepia); stroke-width: 1.8 }

.gilded .ground { fill: var(--pigment); stroke: var(--ink); stroke-width: 2.4 }
.gilded .tracery { fill: url(#tracery); opacity: 0.3 }
.gilded .edging { fill: none; stroke: url(#gold); stroke-width: 3 }
.gilded .letter { fill: url(#gold); stroke: #2a1703; stroke-width: 2.2 }
