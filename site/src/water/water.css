#water {
  container-type: inline-size;
  position: relative;
  overflow: hidden;
  background: radial-gradient(120% 110% at 30% 15%, #3aa0a4, #1b717f 45%, #0e4558);
  user-select: none;
}

svg { position: absolute; inset: 0; width: 100%; height: 100% }

.ripple { fill: none; stroke: #dcfbff }
.drop { fill: #e6fdff; fill-opacity: 0.85; pointer-events: none }

.surface { cursor: pointer; touch-action: none; -webkit-tap-highlight-color: transparent }
.tool-nudge :global(.afloat) { cursor: grab }
.tool-nudge:active :global(.afloat) { cursor: grabbing }
