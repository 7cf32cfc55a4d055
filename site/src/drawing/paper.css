path { stroke-linejoin: round; stroke-linecap: round }

.rim { fill: none; stroke: #3a1a2a; stroke-opacity: 0.07; stroke-width: 9 }
.paper { stroke-width: 1.6; stroke-opacity: 0.7 }
.half { fill-opacity: 0.09 }
.veins { fill: none; stroke-width: 1.1; stroke-opacity: 0.2 }
.shade { fill: #6b2450 }
.crease { stroke-opacity: 0.4 }

.stain { transition: fill-opacity 1s linear }
