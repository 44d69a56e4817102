/* What all the charts have in common. Each sets its own height. */

.plot {
  position: relative;
  container-type: inline-size;
  margin-block: 1.2rem 1.6rem;
  font-size: 0.78rem;
  line-height: 1.25;

  > * { position: absolute; pointer-events: none }
  > svg { width: 100%; height: 100%; overflow: visible }
}

path.eaten { fill: var(--eaten-fill) }
path.spare { fill: var(--spare-fill) }
path.gap { fill: var(--gap-fill) }
path.gain { fill: var(--gain-fill) }
path.loss { fill: var(--loss-fill) }

span.gain { color: var(--gain-ink) }
span.loss { color: var(--loss-ink) }

path.line {
  fill: none;
  stroke-linejoin: round;
  vector-effect: non-scaling-stroke;

  &.demand { stroke: var(--foreground); stroke-width: 1.75 }
  &.old { stroke: var(--old-ink); stroke-dasharray: 3 2.5 }
  &.growth { stroke: var(--growth-ink); stroke-width: 2.25 }
}

.gridline {
  inset-inline: calc(-1 * var(--gutter, 0px)) 0;
  border-top: 1px solid color-mix(in srgb, var(--foreground) 10%, transparent);
  color: var(--muted-foreground);

  span { position: absolute; bottom: 2px; white-space: nowrap }
}

/* A small chart only has room to number its top line. */
.small-chart .gridline:has(+ .gridline) { display: none }

.months {
  inset: 100% 0 auto;
  border-top: 1px solid var(--foreground);
  color: var(--muted-foreground);

  > span { position: absolute; top: 0.25rem; translate: -50% }
}

.chart-label, .leader {
  &.growth { color: var(--growth-ink) }
  &.old_sward { color: var(--old-ink) }
  &.gap { color: var(--gap-ink) }
  &.gain { color: var(--gain-ink) }
  &.loss { color: var(--loss-ink) }
}

.chart-label {
  --shift-x: -50%;
  --shift-y: -100%;
  left: var(--across);
  translate: var(--shift-x) var(--shift-y);
  width: max-content;
  padding-block: 0.25em;
  font-size: 1.1em;
  font-weight: 700;
  text-align: center;

  /* A halo keeps the words legible where a line passes behind them. */
  paint-order: stroke;
  -webkit-text-stroke: 3px color-mix(in srgb, var(--paper) 80%, transparent);

  &.from-start { --shift-x: -0.2em; text-align: left }
  &.from-end { --shift-x: calc(0.2em - 100%); text-align: right }
  &.centered { --shift-x: -50%; --shift-y: -50% }
}

.weeks { inset-block: 0 }

.weeks.chosen { background: color-mix(in srgb, var(--foreground) 6%, transparent) }

.weeks.establishing {
  --hatch: color-mix(in srgb, var(--foreground) 12%, transparent);
  bottom: -2.3rem;
  background: repeating-linear-gradient(135deg, var(--hatch) 0 1px, transparent 1px 6px);
}

.year-chart .weeks.chosen {
  border: solid color-mix(in srgb, var(--foreground) 45%, transparent);
  border-width: 2px 1px 0;
  border-top-color: var(--foreground);
}

/* The dates stop short of the scale's unit, which is on the same line. */
.chart-label.chosen-dates {
  --shift-x: -50%;
  left: clamp(7rem, var(--across), 100% - 3.5rem);
  padding-inline: 0.6em;
  background: var(--foreground);
  color: var(--paper);
  font-size: 1em;
  -webkit-text-stroke: 0;
}

/* A finger can still scroll the page up and down from here. */
.plot > .brush {
  inset: 0;
  cursor: col-resize;
  pointer-events: auto;
  touch-action: pan-y;
  user-select: none;
}

.leader {
  border-left: 1px solid;

  &::after {
    content: "";
    position: absolute;
    inset: 100% auto auto -0.5px;
    translate: -50% -50%;
    border: 2.5px solid;
    border-radius: 50%;
  }

  &.upward::after { top: 0 }

  /* A name may point to a thin strip, which a larger dot would hide. */
  &:has(+ .name)::after { border-width: 2px }
}

@container (width < 27rem) {
  .month-ending { display: none }
  .chart-label { font-size: 0.95em }
}

/* The year chart's labels. Each has to stay within the room that charts/year_placement.stet finds
   for it, and its comment names the constants for that. They rest on .chart-label's font too. */

/* line_name_height, line_name_reach and unwrapped_name_reach */
.chart-label.below { --shift-y: 0.35em }

@container (width < 38rem) {
  .chart-label.wraps { width: min-content; line-height: 1.1 }
}

/* aside_height, aside_reach and tight_aside_reach */
.chart-label.aside {
  font: italic 1.25em var(--font-heading);
  -webkit-text-stroke: 0;

  > span { white-space: nowrap }
  &.tight { width: min-content; font-size: min(1.25em, 2cqi); line-height: 1 }
}

@container (width < 38rem) {
  .chart-label.aside { width: min-content; font-size: min(1em, 4.2cqi); line-height: 1.1 }
  .chart-label.aside.tight { display: none }
}

/* callout_height, and label_weeks in charts/anchor.stet */
.callout small { display: block; color: var(--foreground); font-size: 0.9em; font-weight: 400 }

@container (width < 27rem) {
  .callout { max-width: 5.2em }
  .callout small { display: none }
}

/* The names on a before-and-after chart. Each has to stay within the room that
   charts/reseeding_placement.stet finds for it, by name_height and Wish.reach. */
.chart-label.name { padding-block: 0; line-height: 1 }

@container (width < 27rem) {
  .chart-label.name { font-size: min(0.95em, 4.8cqi) }
}

/* A high-contrast theme would paint a halo in the color of its letters, and gives them a plain
   background in its place. It would also drop the strips that "Establishing" and "Your weeks" name. */
@media (forced-colors: active) {
  .chart-label { -webkit-text-stroke: 0 }
  .weeks:not(.year-chart *) { forced-color-adjust: none }
}
