.afloat { outline: none }
.focus { fill: none }
.afloat:focus-visible .focus { stroke: #fff; stroke-width: 5 }

.caption {
  position: absolute;
  left: var(--across);
  /* 100% is its own height. The factor makes it jump above its flower once that's more than the room. */
  translate: calc(-1 * var(--across)) clamp(-100% - 2 * var(--gap), (var(--room) - 100%) * 100000, 0px);
  width: max-content;
  max-width: min(16rem, 60%);
  margin: 0;
  padding: 0.4rem 0.9rem;
  border-radius: 0.9rem;
  background: #fffaf0f2;
  box-shadow: 0 3px 10px #06222b55;
  color: #4a2f45;
  font: italic 600 1.1rem / 1.25 var(--font-heading);
  text-align: center;
  overflow-wrap: anywhere;
  pointer-events: none;
  animation: appear 1s;
}

@keyframes appear { from { opacity: 0 } }
