.picture { --shadow-color: #5a3410; display: block; flex: none; width: var(--picture-size); height: var(--picture-size); margin-inline: auto }
.state { color: #5e4328 }
.drying { color: #14606b; font-variant-numeric: tabular-nums }
