.replay { display: flex; flex-direction: column; padding: 0; overflow: hidden }
.controls { display: flex; flex: 1; flex-wrap: wrap; align-items: center; gap: 8px 20px; padding: 8px 14px; border-bottom: 1px solid var(--border) }
