.afloat { outline: none }
.focus { fill: none }
.afloat:focus-visible .focus { stroke: #fff; stroke-width: 5 }

.caption { pointer-events: none; animation: appear 1s both 0.5s }
.caption rect { fill: #fffaf0; fill-opacity: 0.95 }

.caption text {
  fill: #4a2f45;
  font: italic 600 18px var(--font-heading);
  text-anchor: middle;
  dominant-baseline: central;
}

@keyframes appear { from { opacity: 0 } }
