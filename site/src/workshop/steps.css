.line { display: flex; flex-wrap: wrap; align-items: center; gap: 0.4rem }
.count { display: flex; align-items: center; gap: 0.4rem }
.line > span, .count > span { color: var(--muted-foreground); font-size: 0.85rem }
.end { margin-inline-start: auto }
.segmented :global(button) { min-width: 1.9rem; padding-inline: 0.4rem; font-size: 0.85rem; text-transform: capitalize }
.papers { flex: 1 }
.papers :global(button) { flex: auto; gap: 0.25rem; padding-inline: 0.25rem; text-transform: none }
.papers small { font-size: 0.7rem; font-weight: 400 }

.sheet { display: grid; gap: 0.4rem; padding: 0.45rem; border-radius: var(--radius); background: #f2e8d6 }

.swatches { display: flex; gap: 0.15rem }
.swatches :global(button) { min-height: 0; height: auto; padding: 2px; border: 2px solid transparent; border-radius: 50%; background: none; box-shadow: none }
.swatches :global([aria-pressed=true]) { border-color: var(--foreground) }
.swatches span { width: 1.1rem; height: 1.1rem; border-radius: 50%; box-shadow: 0 0 0 1px #0003 }

.tiles { display: flex; gap: 0.25rem }
.tiles :global(button) { flex: 1; flex-direction: column; gap: 0.1rem; min-width: 0; height: auto; padding: 0.3rem 0; font-size: 0.75rem }
.tiles :global([aria-pressed=true]) { border-color: var(--primary); background: #fff; box-shadow: 0 0 0 1px var(--primary) }
.tiles svg { width: 2.1rem; height: 2.1rem; stroke-linejoin: round }
.secrets { gap: 0.5rem; margin-block: 0.3rem }
.secrets svg { width: 4rem; height: 4rem }

.advice { margin: 0.4rem 0 0; min-height: 3em; font: italic 1.1rem / 1.4 var(--font-heading) }
.advice.refusal { color: var(--primary-text) }
.tally { color: var(--muted-foreground) }
.tally progress { width: 100% }
.folds { display: flex; gap: 0.4rem; margin-top: 0.5rem }
.folds button { flex: auto; padding-inline: 0.5rem }
