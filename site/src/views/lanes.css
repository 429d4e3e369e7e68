#lanes { position: relative }
svg { display: block; shape-rendering: crispEdges }
path { fill: var(--tone) }
.lane { width: 100%; height: var(--lane-height); border-bottom: 1px solid var(--border) }
.lane .unknown { opacity: 0.35 }

/* Two presses on one lane or clip then have the same target. */
.lane *, .clip * { pointer-events: none }

.clip {
  position: absolute;
  height: calc(var(--lane-height) - 9px);
  margin-top: 4px;
  z-index: 1;
  min-width: 6px;
  min-height: 0;
  padding: 0;
  border-radius: 4px;
  background: var(--eaten);
  color: #04261f;
  cursor: grab;
  container-type: inline-size;
}

.clip > svg { position: absolute; inset: 0; width: 100%; height: 100%; border-radius: inherit }

.label {
  position: absolute;
  inset: 1px 0 auto;
  font-size: 0.64rem;
  text-align: center;
}

.label b { font-weight: 700 }

/* Declaring this makes its cqw a share of the whole day's width, and not of the clip's. */
@property --room { syntax: "<length>"; inherits: true; initial-value: 0 }

/* A narrow clip's label moves into the room beside it, and shows only if that's wide enough. */
@container (width < 23px) {
  .label { color: var(--foreground); container: room / inline-size }
  .before { inset-inline: auto calc(100% + 3px); width: var(--room); text-align: right }
  .after { inset-inline: calc(100% + 3px) auto; width: calc(var(--room) - 100%); text-align: left }
}

@container room (width < 32px) { .label b { visibility: hidden } }

/* A mark may be wider than its clip. Two sit side by side if there's room, and else one on top. */
.clip .mark { position: absolute; bottom: -3px; left: calc(50% - 7px) }
.clip:has(.rule-broken) .pinned { translate: -7px }
.clip .pinned + .rule-broken { translate: 7px }

@container (width < 23px) {
  .clip:has(.rule-broken) .pinned { translate: 0 -15px }
  .clip .pinned + .rule-broken { translate: none }
}

.clip[aria-pressed="true"] { z-index: 2; box-shadow: 0 0 0 2px var(--foreground) }
.dragging, .dragging .clip { cursor: grabbing }
