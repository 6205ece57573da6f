.family-note { width: 44rem }
h2 { font-size: 1.35rem }
label { margin-top: .75rem }
dl, ul { display: block; margin-block: 1rem; font-size: .9rem }
ul { padding: 0; list-style: none }
dl > div, li { margin: 0; padding-block: .55rem; border-top: 1px solid var(--border); break-inside: avoid }
dl > div { display: grid; grid-template-columns: 6rem 1fr; gap: .3rem .5rem }
dt { color: inherit; font-weight: 600 }
dd { grid-column: 2; display: flex; gap: .5rem; margin: 0 }
dd :global(svg) { margin-top: .15rem }
footer { display: flex; gap: .5rem; justify-content: end }

@media (width <= 520px) {
  dl > div { grid-template-columns: 1fr }
  dd { grid-column: 1 }
}

@media print {
  label, footer { display: none }

  /* Space after the last line could push it onto another sheet. */
  .family-note { padding-bottom: 0 }
  dl, ul { margin-bottom: 0 }
}
