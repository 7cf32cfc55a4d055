.tools {
  position: absolute;
  inset: 0.75rem 0 auto;
  display: grid;
  justify-items: center;
  gap: 0.3rem;
  pointer-events: none;
}

[role=group] { display: flex; padding: 0.25rem; border-radius: 2rem; background: #08333fb8; pointer-events: auto }
button { height: 2.4rem; padding-inline: 0.9rem; border: 0; border-radius: 2rem; background: none; color: #eafcff }
button[aria-pressed=true] { background: #fdf8ee; color: #0d4452 }
button:focus-visible { outline-color: #fff }
p { margin: 0; color: #f0feff; font-size: 0.85rem; text-shadow: 0 1px 4px #04252e }

.sound { position: absolute; inset: 1rem 1rem auto auto; width: 2.4rem; padding: 0; background: #08333fb8 }

@container (width < 420px) {
  .sound { inset: auto 0.6rem 0.6rem auto }
}
