/* It has no padding at its sides, so that a pin's chart is just as wide as a result's. */
.pins { margin-bottom: 0.75rem; border-bottom: 4px double var(--foreground) }

header { display: flex; flex-wrap: wrap; align-items: baseline; gap: 0 0.75rem; margin-bottom: 0.4rem }
h3 { font-size: 1.3rem; scroll-margin-top: 1.5rem }
p { color: var(--muted-foreground); font-size: 0.85rem }
