path { stroke-linejoin: round; stroke-linecap: round }

.rim { fill: none; stroke: #3a1a2a; stroke-opacity: 0.07; stroke-width: 9 }
.paper { stroke-width: 1.6; stroke-opacity: 0.7 }
.half { fill-opacity: 0.09 }
.veins { fill: none; stroke-width: 1.1; stroke-opacity: 0.2 }
.shade { fill: #6b2450 }
.crease { stroke-opacity: 0.4 }

/* The tide mark is dark while it's moving, and evens out once the paper is wet through. */
.stain { fill-opacity: 0.2; transition: fill-opacity 5s }
.stain.settled { fill-opacity: 0.05 }
