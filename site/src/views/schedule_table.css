section { --background: var(--card) }
