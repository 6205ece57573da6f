.class-table { display: grid; grid-template-columns: minmax(0, 1fr); gap: .8rem }
h2 { font-size: 1.35rem }
.title { font: 600 1rem/1.25 var(--font-heading) }

.sheet {
  --background: var(--card);
  --muted: var(--paper);
  --pinned-width: 8.5rem;
  margin: 0;
  padding: 0;
  scroll-padding-inline-start: var(--pinned-width);
  border: 1px solid var(--border);
  border-radius: 12px;
  background: var(--card);
}
.sheet :global(th) { background: var(--card) }
.sheet :global(th:nth-child(n + 3)) { padding-inline: .7rem }
.sheet :global(tr > :first-child) { min-width: var(--pinned-width); padding-inline-start: 1rem }
.sheet :global(tr > .station:last-child) { padding-inline-end: .8rem }
.sheet :global(.station) { width: 14.5%; padding-inline: .2rem }

.cell {
  display: grid;
  gap: 0;
  place-content: center start;
  width: 100%;
  min-height: 3rem;
  padding: .25rem .5rem;
  border-radius: 8px;
  background: color-mix(in srgb, var(--secondary) 75%, var(--card));
  font-size: .8rem;
  text-align: start;
}
.cell span { font-weight: 600; white-space: nowrap }
.cell small { display: flex; gap: .2rem; align-items: center; color: var(--muted-foreground); font-size: .75rem; white-space: nowrap }
.cell em { color: var(--primary-text); font-size: .72rem; font-style: normal; white-space: nowrap }
.cell.missing { background: none; box-shadow: inset 0 0 0 1px var(--border) }
.cell:hover { box-shadow: inset 0 0 0 1px var(--primary) }
