/* Its height is fixed, so that the pond above keeps its size whichever flower is shown. */
.close-up {
  display: flex;
  align-items: safe center;
  gap: 1.25rem;
  height: 10.5rem;
  padding: 0.3rem 1.25rem;
  overflow-y: auto;
  background: #0a2f3b;
  color: #e4f5f6;
  outline: none;
}

.close-up > .news { margin: auto }

.sheets { display: flex; flex: 0 1 auto; justify-content: center; min-width: 0; max-width: 41%; user-select: none; touch-action: manipulation }
.sheets svg { flex: 0 1 auto; width: 9.2rem; min-width: 0; max-width: 9.2rem }
.paper { fill: #fffaf0; stroke-width: 4; stroke-linejoin: round }
.sheets .water { fill: #3fb0e8; fill-opacity: 0.75 }

.marker { cursor: pointer; outline: none; -webkit-tap-highlight-color: transparent }
.marker path { fill: #f2679b; fill-opacity: 0; stroke-linejoin: round; transition: fill-opacity 0.15s }
.marker:focus-visible path { fill-opacity: 0.3; stroke: #f2679b; stroke-width: 3px; vector-effect: non-scaling-stroke }

@media (hover: hover) {
  .marker:hover path { fill-opacity: 0.3 }
}

.marker circle { fill: var(--stage, transparent); transition: fill 0.3s }
.marker text { fill: #10303a; font-size: 50px; font-weight: 700; text-anchor: middle; dominant-baseline: central }
.wet { --stage: #6fc2ea }
.straining { --stage: #ff9d7a }
.opening { --stage: #ffe066 }
.free { --stage: #b9f0c8 }

.report { display: grid; grid-template-columns: minmax(0, 1fr); flex: 1; gap: 0.15rem; min-width: 0 }
header { display: flex; align-items: center }
.name { flex: 1; line-height: 1.1 }
h2 { display: inline; margin: 0 0.6rem 0 0; font-size: 1.1rem; line-height: inherit }
header button { flex: none; padding-inline: 0.5rem; color: inherit }
.sogginess { display: inline-block; padding: 0.15rem 0.55rem; border-radius: 1rem; background: #ffffff1f; font-size: 0.8rem }

.news { margin: 0; font: italic 1.1rem / 1.3 var(--font-heading); overflow-wrap: anywhere }

.flicking { margin: 0; font-size: 0.8rem; line-height: 1.15 }
.keys-hint, .close-up:has(.marker:focus-visible) .flick-hint { display: none }
.close-up:has(.marker:focus-visible) .keys-hint { display: inline }
.excuse { color: #ffe066; font-weight: 600 }

.order { display: flex; gap: 0.5rem; min-height: 1.25rem; font-size: 0.8rem; white-space: nowrap }
.flicking, .order span, .legend { color: #a5c8cd }
ol { display: flex; flex-wrap: wrap; gap: 2px; margin: 0; padding: 0; list-style: none }
li { width: 1.25rem; margin: 0; border-radius: 50%; background: #b9f0c8; color: #10303a; font: 700 0.7rem / 1.25rem var(--font-sans); text-align: center }

.legend { display: flex; flex-wrap: wrap; gap: 0 0.8rem; margin: 0; font-size: 0.8rem }
.legend i { display: inline-block; width: 0.6rem; height: 0.6rem; margin-inline-end: 0.25rem; border-radius: 50%; background: var(--stage) }

@media (width < 1200px) {
  .sheets { max-width: 33% }
  header button span, .keep :global(svg) { display: none }
}

@media (width < 680px) {
  .close-up { flex-direction: column; align-items: stretch; gap: 0.3rem; height: 18.5rem; padding-inline: 0.75rem }
  .sheets { flex: none; max-width: none; height: 7.2rem }
  .report { align-content: start }
}

/* Here it's beside the pond, and the sheets make do with the room that the report leaves. */
@media (height < 520px) and (width >= 520px) {
  .close-up { flex-direction: column; align-items: stretch; gap: 0.3rem; height: auto; padding-inline: 0.75rem }
  .sheets { flex: 0 1 7.2rem; max-width: none; min-height: 4rem }
  .report { flex: none }
}
