.frame { --lane-height: 40px; display: grid; grid-template-columns: 9.5rem minmax(0, 1fr) }
.scroller { overflow-x: auto; scrollbar-width: thin }

.tracks {
  position: relative;
  width: calc(100% * var(--zoom));
  overflow: hidden;
  user-select: none;
  container-type: inline-size;
}

svg { display: block; width: 100%; shape-rendering: crispEdges }

.ruler { position: relative; height: 20px }
.currents { height: 60px }

.pen {
  justify-content: space-between;
  height: var(--lane-height);
  border-bottom: 1px solid var(--border);
}

.names > div { display: flex; align-items: center; padding-right: 6px; font-size: 0.85rem }
.names > .currents { flex-direction: column; align-items: start; justify-content: center }
.names small { font-size: 0.72rem }
.pen .plain { display: grid; min-width: 0; gap: 0; line-height: 1.25; text-align: start }
.pen .plain > * { overflow: hidden; text-overflow: ellipsis; white-space: nowrap }

.pen b :global(svg) {
  display: inline;
  width: 12px;
  height: 12px;
  margin-left: 5px;
  color: var(--muted-foreground);
}

.ruler span {
  position: absolute;
  inset-block: 3px 0;
  padding-left: 4px;
  border-left: 1px solid var(--input);
  color: var(--muted-foreground);
  font-size: 0.7rem;
  line-height: 1.2;
}

.legend { justify-content: end; margin-top: 8px }
.scale { display: flex; overflow: hidden; border-radius: 3px }
.scale i { width: 8px; height: 11px; background: var(--tone) }
path { fill: var(--tone) }

.band-0 { --tone: #eefaf3 }
.band-1 { --tone: #c9ede6 }
.band-2 { --tone: #9ddade }
.band-3 { --tone: #6dbfd6 }
.band-4 { --tone: #489fca }
.band-5 { --tone: #337db8 }
.band-6 { --tone: #2b5ca1 }
.band-7 { --tone: #253e82 }
.band-8 { --tone: #1b245c }

.gap {
  position: absolute;
  inset-block: 20px 0;
  overflow: hidden;
  border-inline: 1px dashed var(--input);
  background: var(--hatching);
  pointer-events: none;
}

.gap span {
  display: block;
  height: 60px;
  margin: auto;
  background: var(--card);
  font-size: 0.68rem;
  text-align: center;
  writing-mode: vertical-rl;
}

.closed, .shade { background: light-dark(#1c2b3a30, #00000080) }
.shade { outline: 1px solid var(--input) }
.closed { position: absolute; inset-block: 0; pointer-events: none }

.scrubber { height: 80px }

@media (width < 700px) {
  .frame { grid-template-columns: 7.6rem minmax(0, 1fr) }
  .names small { font-size: 0.62rem }
  .names > div { padding-right: 0 }
  .ruler span:not(:nth-child(3n + 1)) { display: none }
}
