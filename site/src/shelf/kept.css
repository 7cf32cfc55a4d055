/* As a layer of its own, a picture isn't painted again each time the pond moves or another one dries. */
.picture { will-change: transform; --shadow-color: #5a3410; display: block; flex: none; width: var(--picture-size); height: var(--picture-size); margin-inline: auto }
.state { color: #5e4328 }
.drying { color: #14606b; font-variant-numeric: tabular-nums }
