summary, p { margin: 0; color: var(--primary-text); font-size: .82rem }
summary { width: fit-content; padding: .25rem 0; font-weight: inherit }
details { margin: 0; padding: 0; border: 0; background: none }
details p { margin-bottom: .25rem; color: var(--muted-foreground) }
