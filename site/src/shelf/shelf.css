.shelf { padding: 0.5rem 1.25rem 1.25rem; outline: none }
header { display: flex; align-items: center; justify-content: space-between }
h2 { margin: 0; font-size: 1.25rem }
h2 small { color: var(--muted-foreground); font: 0.85rem var(--font-sans) }
p { margin: 0.25rem 0 0; color: var(--muted-foreground) }

ol { display: grid; grid-template-columns: repeat(3, minmax(0, 1fr)); gap: 0.4rem 0; margin: 0.5rem 0 0; padding: 0; list-style: none }

/* The places in a row stand on one plank. */
li { min-height: 3.5rem; margin: 0; padding: 0.2rem; border-bottom: 0.4rem solid #c99d62; background: #f3e6cd; box-shadow: 0 3px 3px -1px #6b441a40 }
li:empty { background: radial-gradient(circle, #e8d6b3 0.8rem, transparent 0.85rem) #f3e6cd }

.place { --picture-size: 5rem; display: flex; flex-direction: column; align-items: center; justify-content: end; gap: 0; width: 100%; height: 100%; border-radius: var(--radius); font-size: 0.78rem; line-height: 1.2; text-align: center; white-space: normal }
.place:hover { background: #fdf8ee }
.name { margin-inline: 0.5rem; font-weight: 600 }

.to-shelf { flex: none; gap: 0.35rem; margin-inline-start: auto; padding-inline: 0.7rem }
.to-shelf small { color: var(--primary-text); font-size: inherit; font-weight: 700 }

@media (680px <= width < 1000px) or ((height < 520px) and (width >= 680px)) {
  ol { grid-template-columns: repeat(6, minmax(0, 1fr)) }
}
