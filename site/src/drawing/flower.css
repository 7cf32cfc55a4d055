.dyes { position: absolute; width: 0; height: 0 }

path { stroke-linejoin: round; stroke-linecap: round }
.shadow { fill: #06222b; fill-opacity: 0.17; translate: 5px 9px; pointer-events: none }
.rim { fill: none; stroke: #3a1a2a; stroke-opacity: 0.07; stroke-width: 9 }
.paper { stroke-width: 1.6; stroke-opacity: 0.7 }
.half { fill-opacity: 0.09 }
.veins { fill: none; stroke-width: 1.1; stroke-opacity: 0.2 }
.shade { fill: #6b2450 }
