svg { --shadow-color: #5a3410; position: absolute; inset: 0; width: 100%; height: calc(100% - 1rem); user-select: none }

.handle { cursor: pointer; outline: none; -webkit-tap-highlight-color: transparent }
.handle path { fill: #fff; fill-opacity: 0; stroke-linejoin: round; transition: fill-opacity 0.15s }
.handle:focus-visible path { stroke: var(--foreground); stroke-width: 5 }
.handle circle { fill: #fff; stroke: var(--primary); stroke-width: 4 }

@media (hover: hover) {
  .handle:hover path { fill-opacity: 0.3 }
}

/* A folded petal leaves a dashed outline, with its number in the folding order. */
.handle.folded { opacity: 1; pointer-events: none }
.handle.folded path { fill: none }
.handle.folded:has(text) path { stroke: #8a6a48; stroke-width: 2; stroke-dasharray: 6 8 }

text {
  fill: #6f5134;
  font: 600 42px var(--font-heading);
  text-anchor: middle;
  dominant-baseline: central;
}
