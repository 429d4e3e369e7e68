.pulses { flex: 1 1 20rem; min-width: 0 }
.title { margin-right: auto; color: var(--foreground); font-weight: 600 }
.strip { position: relative; margin-top: 2px; padding-top: 4px }
.scrubber { height: 100% }
svg { display: block; width: 100%; height: 32px }
path { fill: var(--tone) }

@media (width < 700px) { .title { width: 100% } }
