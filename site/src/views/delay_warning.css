p { margin: 0; color: var(--primary-text); font-size: .82rem }
.one-of-several { margin-bottom: .25rem; color: var(--muted-foreground) }
