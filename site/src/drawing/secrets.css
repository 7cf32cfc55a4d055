.ray { fill: #f58f29; stroke: #f58f29; stroke-width: 5; stroke-linejoin: round }
.sun { fill: #ffd23f; stroke: #f5a623; stroke-width: 4 }
.cheek { fill: #ff9a6b }
.night { fill: #2c3a74 }
.moon { fill: #ffeaa0 }
.shell { fill: #e5403a }
.spot { fill: #35262a }
.pen { fill: none; stroke: #4a2f22; stroke-width: 5; stroke-linecap: round }

text {
  fill: #4a2f45;
  font-family: var(--font-heading);
  font-style: italic;
  font-weight: 600;
  text-anchor: middle;
  dominant-baseline: central;
}
