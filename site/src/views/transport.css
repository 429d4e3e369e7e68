.transport { display: grid; grid-template-columns: auto 1fr; align-items: center; gap: 0 10px }
.play { grid-row: span 2; width: 46px; height: 46px; border-radius: 50% }
.play :global(svg) { width: 20px; height: 20px; fill: currentColor }
b { font-size: 1.4rem; line-height: 1.2 }
.speeds { display: flex }

.speeds button {
  padding: 3px 6px;
  border-radius: 5px;
  color: var(--muted-foreground);
  font-size: 0.75rem;
}

.speeds [aria-pressed="true"] {
  background: var(--selected);
  color: var(--primary-text);
  font-weight: 700;
}
