/* Its height is steady, so that the timeline doesn't jump under a clip that's being dragged. */
.inspector { display: flex; flex-direction: column; gap: 10px; min-height: 30.1rem }
.empty { margin-block: auto; border: 0 }

.note {
  display: flex;
  align-items: center;
  min-height: 2.7rem;
  margin: -4px 0 0;
  padding: 2px 10px;
  border-radius: var(--radius);
  font-size: 0.78rem;
  line-height: 1.35;
  text-wrap: wrap;
}

.note:not(.alert) { background: var(--muted) }

.placement {
  display: grid;
  grid-template-columns: minmax(0, 1fr) auto 4.4rem auto auto auto;
  align-items: center;
  gap: 5px;
}

.placement :is(select, input) { width: 100%; font-weight: 650 }
.placement [aria-pressed="true"] :global(svg) { fill: currentColor }

.rhythm { display: grid; gap: 2px }

.setting {
  display: grid;
  grid-template-columns: 3.2rem minmax(0, 1fr) 3.2rem 1.2rem;
  align-items: center;
  gap: 6px;
  font-size: 0.85rem;
}

.track, .rhythm .amount { width: 100%; height: 26px; min-height: 0; margin: 0 }
.rhythm .amount { padding: 0 6px; font-weight: 650; text-align: right }

.outcome { padding-top: 10px; border-top: 1px solid var(--border) }
.outcome header { display: flex; align-items: baseline; justify-content: space-between }

.outcome ul {
  display: flex;
  justify-content: space-between;
  margin: 0;
  padding: 0;
  font-size: 0.85rem;
  list-style: none;
}

.outcome span { display: flex; align-items: center; gap: 4px }
.outcome :is(span, small) { color: var(--muted-foreground); font-size: 0.75rem }
.shares { display: flex; height: 10px; margin-block: 6px; overflow: hidden; border-radius: 5px }
.shares i { background: var(--tone) }
