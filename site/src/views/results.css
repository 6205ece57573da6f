.results { display: grid; gap: .8rem; align-content: start }
h2 { font-size: 1.35rem }
.missed-heading { margin-top: .8rem; font-size: 1.1rem; color: var(--muted-foreground) }
ul { display: grid; gap: .8rem; margin: 0; padding: 0; list-style: none; outline: none }
