.body { --picture-size: min(18rem, 70vw, 38dvh); display: flex; flex-direction: column; gap: 0.5rem }
.words { display: grid; flex: 1; gap: 0.5rem; min-width: 0; text-align: center }
h2 { margin: 0; padding-inline: 1.5rem; font: 600 1.5rem var(--font-heading) }
.message { margin: 0; color: #4a2f45; font: italic 600 1.3rem / 1.25 var(--font-heading); overflow-wrap: anywhere }

.buttons { display: flex; flex-wrap: wrap; justify-content: center; gap: 0.5rem; margin-top: 0.25rem }
.close { position: absolute; inset: 0.5rem 0.5rem auto auto }

/* On a phone that's held sideways, the words are beside the picture. */
@media (height < 520px) and (width >= 520px) {
  .large { width: 42rem }
  .body { --picture-size: min(18rem, 34vw, 70dvh); flex-direction: row; align-items: center }
}
