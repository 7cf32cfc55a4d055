.workshop { display: flex; flex-direction: column; gap: 0.75rem; padding: 0 1.25rem 1.25rem }

.mat {
  position: relative;
  flex: 1 0 13rem;
  border-radius: 1rem;
  background:
    repeating-linear-gradient(94deg, #8a5a2a08 0 2px, transparent 2px 9px),
    radial-gradient(circle at 45% 40%, #f0dcbb, #dfc093);
  box-shadow: inset 0 1px 6px #6b441a33;
}

.choices { display: flex; flex-direction: column; gap: 0.7rem }

.advice { margin: 0; min-height: 3em; font: italic 1.05rem / 1.4 var(--font-heading) }
.advice.refusal { color: var(--primary-text) }
.tally { color: var(--muted-foreground) }
.tally progress { width: 100% }
.folds { display: flex; gap: 0.4rem }
.folds button { flex: auto; padding-inline: 0.5rem }

@media (width < 820px) {
  .mat { flex: none; height: min(78vw, 22rem) }
}
