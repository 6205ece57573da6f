details { margin: 0; padding: 0; border: 0; background: none }
summary { width: fit-content; margin: 0; padding: .25rem 0; color: var(--primary-text); font-size: .82rem; font-weight: inherit }
