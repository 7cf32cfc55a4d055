.dyes { position: absolute; width: 0; height: 0 }

.shadow { fill: var(--shadow-color, #06222b); fill-opacity: 0.17; translate: 5px 9px; pointer-events: none }
.base { stroke-width: 1.6; stroke-opacity: 0.7; stroke-linejoin: round }
