figure { border-top: 1px solid var(--foreground) }

h3 { display: flex; justify-content: space-between; gap: 1rem; padding-top: 0.5rem; font-size: 1.2rem }

.plan-chart { height: 11rem }

/* It stops short of the scale's unit, which is on the same line. */
.chart-label.your-weeks {
  --shift-x: -50%;
  left: clamp(7rem, var(--across), 100% - 2rem);
  color: var(--muted-foreground);
  font-size: 1em;
  font-weight: 400;
}

figcaption { margin: 0 }
.hay { color: var(--foreground); font: 1.08rem/1.4 var(--font-heading) }

dl { display: flex; justify-content: space-between; gap: 0.75rem; margin: 0.25rem 0 0 }
dl > div { display: block }
dt, .setting { color: var(--muted-foreground); font-size: 0.8rem; font-weight: 400 }
dd { margin: 0; color: var(--foreground); font-size: 0.9rem; font-weight: 700; white-space: nowrap }
