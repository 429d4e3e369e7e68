.replay { display: flex; flex-direction: column; padding: 0; overflow: hidden }

.controls {
  display: flex;
  flex: 1;
  flex-wrap: wrap;
  align-items: center;
  gap: 8px 20px;
  padding: 8px 14px;
  border-bottom: 1px solid var(--border);
}

.stage { display: grid; grid-template-columns: minmax(0, 1fr) 22rem; gap: 10px }
.stage :global(.timeline) { grid-column: 1 / -1 }

@media (width < 1000px) {
  .stage { grid-template-columns: minmax(0, 1fr) }
  .stage :global(.inspector) { order: 1 }
}
