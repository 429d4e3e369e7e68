@import "stet/look";

@palette { color: #0d6a86; gray: cool }

:root {
  --radius: 8px;
  --spacing: 3.5px;
  --eaten: #46c9a2;
  --hatching: repeating-linear-gradient(135deg, #8795a566 0 1.5px, #8795a51a 1.5px 6px);
}

/* Each state of the feed has one color, wherever it's drawn. */
.in-pipe { --tone: #b0702c }
.sinking { --tone: #f6c445 }
.eaten { --tone: var(--eaten) }
.lost, .drifted { --tone: #f7654b }
.uneaten { --tone: #c08ae6 }
.unknown { --tone: #a7b2bf }
.risk { --tone: #f7654b38 }

html, body { background: light-dark(#edf2f5, #0b1218); font-variant-numeric: tabular-nums }
main { display: grid; gap: 10px; max-width: 1680px; margin: auto; padding: 10px 16px 24px }
h1 { margin: 0; font-size: 1.2rem }
h2 { margin: 0; font-size: 0.95rem }

.panel {
  min-width: 0;
  padding: 10px 14px;
  border: 1px solid var(--border);
  border-radius: 12px;
  background: var(--card);
}

.panel > header {
  display: flex;
  flex-wrap: wrap;
  align-items: center;
  gap: 6px 14px;
  margin-bottom: 6px;
}

.panel > header > :first-child { margin-right: auto }

.legend {
  display: flex;
  flex-wrap: wrap;
  gap: 2px 14px;
  margin: 0;
  padding: 0;
  color: var(--muted-foreground);
  font-size: 0.75rem;
}

.legend li { display: flex; align-items: center; gap: 5px; margin: 0 }

.swatch {
  display: inline-block;
  flex: none;
  width: 10px;
  height: 10px;
  border-radius: 3px;
  background: var(--tone);
}

/* A mark says that a clip is pinned, or breaks one of the operator's rules. */
.mark { display: grid; place-items: center; width: 14px; height: 14px; border-radius: 50% }
.mark svg { width: 10px; height: 10px; stroke-width: 2.6 }
.mark.pinned { background: var(--foreground); color: var(--card) }
.mark.rule-broken { background: #ffc53d; color: #3b2500 }

/* A scrubber is an unseen slider over a chart, and the playhead after it shows where it's set. */
.scrubber {
  position: absolute;
  inset: 0;
  width: 100%;
  margin: 0;
  padding: 0;
  border: 0;
  opacity: 0;
  appearance: none;
  cursor: col-resize;
}

.scrubber::-webkit-slider-thumb { width: 1px; height: 80px; appearance: none }
.scrubber::-moz-range-thumb { width: 1px; border: 0 }
.scrubber:focus-visible + .playhead { outline: 2px solid var(--ring) }

.playhead {
  position: absolute;
  inset-block: 0;
  width: 2px;
  margin-left: -1px;
  background: var(--foreground);
  pointer-events: none;
}

.playhead::before {
  content: "";
  position: absolute;
  left: -5px;
  border: 6px solid transparent;
  border-top: 8px solid var(--foreground);
}

.wide-dialog { width: 42rem }
dialog h2 { font-size: 1.15rem }

@media (width < 700px) { main { padding-inline: 6px } }
