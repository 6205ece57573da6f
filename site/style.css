@import "stet/look";

@palette { color: #b0431c; gray: warm }

:root {
  --font-heading: "Iowan Old Style", "Palatino Linotype", Palatino, Georgia, "Liberation Serif", serif;
  --paper: light-dark(#faf4ea, #191412);
  --too-late: light-dark(#7a4a2a12, #ffffff0d);
  --secondary: light-dark(#f2e8d8, #33291f);
  --muted: light-dark(#f3ebdd, #2a231d);
  --border: light-dark(#e5d8c3, #3b3129);
}

body { background: var(--paper) }
h1, h2, h3, p { margin: 0 }
h2, h3 { font-family: var(--font-heading); letter-spacing: 0 }

.by-satellite { --channel: light-dark(#2563a8, #7db4f0) }
.by-radio { --channel: light-dark(#22795a, #66cfa6) }
.by-mail { --channel: light-dark(#9a6400, #eab74f) }
.channel-icon { flex: none; width: 1rem; height: 1rem; color: var(--channel) }

.hint { color: var(--muted-foreground); font-size: .8rem }

button.outlined { border: 1px solid var(--primary); background: none; color: var(--primary-text) }
button.outlined:hover { background: var(--primary); color: var(--primary-foreground) }

.desk {
  display: grid;
  grid-template-columns: 16rem minmax(0, 1fr) 22rem;
  gap: 1.75rem;
  align-items: start;
  max-width: 92rem;
  margin-inline: auto;
  padding: 1.5rem 1.5rem 4rem;
}

.lessons { display: grid; grid-template-columns: minmax(0, 1fr); gap: .9rem; margin-top: -.5rem }
.lessons [role="tabpanel"] { padding: 0; margin: 0 }
.for-class .lessons { grid-column-end: -1; grid-column-start: 2 }

@media (width <= 1180px) {
  .for-class .lessons { grid-column-start: 1 }
  .desk { grid-template-columns: minmax(0, 1fr) 21rem; gap: 1.25rem; padding-inline: 1rem }
  .desk > :first-child { grid-column: 1 / -1 }
}

@media (width <= 900px) {
  .desk { grid-template-columns: minmax(0, 1fr) }
  /* This keeps the focus above the floating Shortlist button. */
  :root { scroll-padding-bottom: 4rem }
}

/* The look prints a dialog on top of the page, which would still fill sheets of its own behind it. */
@media print {
  :has(~ dialog[open], ~ main dialog[open]) { display: none }
  main:has(dialog[open]) { display: contents }
}
