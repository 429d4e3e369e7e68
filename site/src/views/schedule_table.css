section :global(tr:not(:hover)) { --row-background: var(--card) }
