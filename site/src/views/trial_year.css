figure { display: grid; grid-row: span 4; grid-template-rows: subgrid; gap: 0 }

h3 {
  display: flex;
  justify-content: space-between;
  gap: 1rem;
  padding-top: 0.5rem;
  border-top: 1px solid var(--foreground);
  font-size: 1.3rem;
}

.setting, .spare { color: var(--muted-foreground); font-size: 0.85rem }

.trial-chart { height: 13rem }

figcaption { margin: 0 0 1rem }
.caption { margin-bottom: 0.2rem; color: var(--foreground); font: 1.08rem/1.4 var(--font-heading) }
.caption span { font-weight: 700 }
