@import "stet/look";

@palette { color: #c13a72; gray: warm }

:root {
  --font-heading: "Iowan Old Style", "Palatino Linotype", Palatino, Georgia, serif;
  --radius: 0.7rem;
}

/* The craft table is down the left with the shelf under it, and the pond has the rest of the window. */
main {
  --column: clamp(380px, 26vw, 520px);
  display: grid;
  grid-template:
    "title pond" auto
    "table pond" minmax(0, 1fr) / var(--column) minmax(0, 1fr);
  height: 100dvh;
  background: #fdf8ee;
  --muted: #f0e6d3;
  --secondary: #f0e6d3;
}

main > header { grid-area: title; display: flex; align-items: center; justify-content: space-between; gap: 0.5rem; padding: 1rem 1.25rem 0.75rem }
main > header p { margin: 0; color: var(--muted-foreground) }
h1 { margin: 0; font-size: 1.55rem; font-weight: 600 }
h1 em { color: #1c7480; font-weight: 400 }
.to-table { display: none }

/* A scroll bar takes its room from the margin, so that the table's controls don't wrap. */
.indoors { grid-area: table; overflow: hidden auto; scrollbar-width: thin }
.indoors > * { width: var(--column) }
.workshop { min-height: 100% }
.pond { grid-area: pond; display: grid; grid-template: minmax(0, 1fr) auto / minmax(0, 1fr) }

/* A toast keeps off the buttons: it's over the water, or on a small screen over the title. */
.toasts { --toasts-inset: auto 1rem 11.5rem auto }

@media (width < 1000px) or (height < 520px) {
  .toasts { --toasts-inset: 0.5rem auto auto 0.5rem; width: 13rem }
  .indoors { overflow: visible }
  .workshop { min-height: 0 }
  main > header { padding-inline: 0.75rem }
  main { --column: 100%; grid-template: "title" "pond" "table" / minmax(0, 1fr); height: auto }
  .pond { grid-template-rows: max(20rem, 58svh) auto }
  .to-table { display: inline-flex; flex: none }
  h1 { font-size: 1.3rem }
  main > header p { font-size: 0.8rem }
}

/* On a phone that's held sideways, the close-up is beside the pond, and both fit under the title if they can. */
@media (height < 520px) and (width >= 520px) {
  .pond { grid-template: min(100svh, max(20rem, 100svh - 4.4rem)) / minmax(0, 1fr) clamp(15rem, 34%, 26rem) }
}
