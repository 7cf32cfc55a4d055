#water {
  position: relative;
  overflow: hidden;
  background: radial-gradient(120% 110% at 30% 15%, #3aa0a4, #1b717f 45%, #0e4558);
  user-select: none;
}

svg { position: absolute; inset: 0; width: 100%; height: 100% }

.ripple { fill: none; stroke: #dcfbff }
