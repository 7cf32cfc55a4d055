svg { --shadow-color: #5a3410; display: block; width: 11rem; margin: 0 auto }
h2 { font: 600 1.5rem var(--font-heading) }
h2, p { text-align: center }
input { width: 100% }
[role=status] { min-height: 1.5em; margin-block: 0.4rem }
footer { display: flex; flex-wrap: wrap; margin-top: 0.5rem; justify-content: center; gap: 0.5rem }
