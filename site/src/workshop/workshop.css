.workshop { display: flex; flex-direction: column; gap: 0.6rem; padding: 0 1.25rem 1rem; outline: none }
.workshop :global([role=tab]) { flex: 1; justify-content: center; font-size: 1rem }

.mat {
  position: relative;
  flex: 1 0 12rem;
  border-radius: 1rem;
  background:
    repeating-linear-gradient(94deg, #8a5a2a08 0 2px, transparent 2px 9px),
    radial-gradient(circle at 45% 40%, #f0dcbb, #dfc093);
  box-shadow: inset 0 1px 6px #6b441a33;
}

.mat p {
  position: absolute;
  inset: auto 0 0.3rem;
  margin: 0;
  color: #5e4328;
  font-size: 0.8rem;
  text-align: center;
  pointer-events: none;
}

/* Every step has the same room, so that the flower doesn't jump from one to the next. */
.choices { display: flex; flex: none; flex-direction: column; gap: 0.6rem; min-height: 13.5rem; padding: 0 }

footer { display: flex; gap: 0.5rem }
footer button { height: 2.9rem; padding-inline: 0.6rem }
footer .primary { flex: 1; font-size: 1.1rem }

@media (width < 1000px) or (height < 520px) {
  .workshop { max-width: 32rem; width: 100%; margin-inline: auto; padding: 1rem 0.6rem }
  .mat { flex: none; height: min(82vw, 22rem) }
}
