/* What all the charts have in common. Each sets its own height. */

.plot {
  position: relative;
  container-type: inline-size;
  margin-block: 1.2rem 1.6rem;
  font-size: 0.78rem;
  line-height: 1.25;

  > * { position: absolute; pointer-events: none }
  > svg { width: 100%; height: 100%; overflow: visible }
}

path.eaten { fill: var(--eaten-fill) }
path.spare { fill: var(--spare-fill) }
path.gap { fill: var(--gap-fill) }

path.line {
  fill: none;
  stroke-linejoin: round;
  vector-effect: non-scaling-stroke;

  &.demand { stroke: var(--foreground); stroke-width: 1.75 }
  &.growth { stroke: var(--growth-ink); stroke-width: 2.25 }
}

.gridline {
  inset-inline: 0;
  border-top: 1px solid color-mix(in srgb, var(--foreground) 10%, transparent);
  color: var(--muted-foreground);

  span { position: absolute; bottom: 2px; white-space: nowrap }
}

.months {
  inset: 100% 0 auto;
  border-top: 1px solid var(--foreground);
  color: var(--muted-foreground);

  > span { position: absolute; top: 0.25rem; translate: -50% }
}

@container (width < 27rem) {
  .month-ending { display: none }
}
