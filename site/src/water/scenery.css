/* As a layer of its own, the bed is painted once, and not again each time a flower moves. */
.bed { position: absolute; inset: 0; width: 100%; height: 100%; opacity: 0.085; will-change: transform }

/* The fish are deep down, so the water has tinted their colors. */
.fish { fill: #b98759; opacity: 0.62 }
.fish .patch { fill: #a9c9bf }
.fish-1 { fill: #9cc3bd }
.fish-1 .patch { fill: #c0704f }
.fish-2 { fill: #0c3a4a }
.fish-2 .patch { fill: #7d8c62 }
.fin { fill-opacity: 0.55 }

.pad-shadow { fill: #06222b; fill-opacity: 0.2 }
.pad { stroke: #9bd083; stroke-width: 2; stroke-opacity: 0.6; stroke-linejoin: round }
.vein { fill: none; stroke: #cdeeb0; stroke-width: 1.2; stroke-opacity: 0.35 }
