.chart { margin: 0; break-inside: avoid }

figcaption {
  display: flex;
  flex-wrap: wrap;
  align-items: center;
  gap: 0 0.75rem;
  min-height: 2rem;
  color: inherit;
  font-size: 0.82rem;
}

h2 { margin: 0; font-size: 0.95rem; overflow-wrap: anywhere }
h2 small { color: var(--muted-foreground); font-weight: 400 }
.finding { color: var(--tone) }
.tools { display: flex; margin-inline-start: auto }
.tools button { color: var(--muted-foreground) }

.area {
  position: relative;
  container-type: inline-size;
  height: clamp(6.5rem, 11.5vh, 11rem);
  margin: 0 0.6rem 1.15rem 2.9rem;
  box-shadow: 0 0 0 1px var(--border);
  font-size: 0.7rem;
  font-variant-numeric: tabular-nums;
  user-select: none;
  cursor: crosshair;
  touch-action: pan-y;
}

.still { height: 9rem; cursor: auto; touch-action: auto }
.area > * { position: absolute; pointer-events: none }
.area > svg { inset: 0; width: 100%; height: 100%; overflow: hidden }

path { fill: none; stroke-linecap: round; stroke-linejoin: round; vector-effect: non-scaling-stroke }
.band { fill: var(--band) }
.flight { stroke: var(--flight); stroke-width: 1.2 }
.simulator { stroke: var(--simulator); stroke-width: 2.5 }
.recorded { stroke: var(--simulator); stroke-width: 1.25; stroke-dasharray: 2 4; opacity: 0.7 }

.shade { inset-block: 0 }
.shade[data-status="departs"] { border-top: 2px solid var(--departs); background: var(--departs-wash) }
.shade[data-status="gap"] { background: var(--hatching) }
.dimmed { inset-block: 0; background: var(--dimming) }

.value-tick { inset-inline: 0; border-top: 1px solid var(--grid) }
.time-tick { inset-block: 0; left: calc(var(--percent) * 1%); border-left: 1px solid var(--grid) }
.value-tick span, .time-tick span { position: absolute; color: var(--muted-foreground); white-space: nowrap }
.value-tick span { right: calc(100% + 0.4rem); translate: 0 -50% }

/* A label is under its tick, unless it would then stick out past an end of the chart. */
.time-tick span {
  top: calc(100% + 0.1rem);
  left: -1px;
  translate: clamp(var(--percent) * -1cqw, -50%, (100 - var(--percent)) * 1cqw - 100%) 0;
}

/* These widths are those of ChartSize, in chart.stet. */
@container (width < 34ch) { [data-crowded~="tiny"] { display: none } }
@container (34ch <= width < 48ch) { [data-crowded~="small"] { display: none } }
@container (48ch <= width < 68ch) { [data-crowded~="medium"] { display: none } }
@container (68ch <= width < 96ch) { [data-crowded~="large"] { display: none } }
@container (96ch <= width) { [data-crowded~="wide"] { display: none } }

.fault {
  bottom: 0;
  padding: 0 0.3rem;
  overflow: hidden;
  border-radius: 3px 3px 0 0;
  background: var(--departs);
  color: var(--card);
  font-weight: 600;
  text-overflow: ellipsis;
  white-space: nowrap;
}

.figures {
  display: flex;
  flex-wrap: wrap;
  gap: 0 0.9rem;
  margin: 1.35rem 0 0 2.9rem;
  padding: 0;
  color: var(--muted-foreground);
  font-size: 0.76rem;
  list-style: none;
}

.figures li { margin: 0 }
.figures b { color: var(--tone); font-weight: 600 }

.selection { inset-block: 0; background: color-mix(in srgb, var(--simulator) 18%, transparent) }
.cursor { inset-block: 0; border-left: 1px solid var(--muted-foreground) }

.readout {
  position: absolute;
  top: 0.35rem;
  left: 0.5rem;
  display: grid;
  grid-template-columns: auto auto;
  gap: 0 0.6rem;
  margin: 0;
  padding: 0.25rem 0.5rem;
  border: 1px solid var(--border);
  border-radius: 5px;
  background: color-mix(in srgb, var(--card) 90%, transparent);
  line-height: 1.35;
  white-space: nowrap;
}

.flipped .readout { right: 0.5rem; left: auto }
.readout dt { margin: 0; color: var(--muted-foreground); font: inherit }
.readout dd { margin: 0; font-weight: 600; text-align: end }
