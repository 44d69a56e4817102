.catalog {
  display: grid;
  grid-template-columns: 12.5rem minmax(0, 1fr);
  align-content: start;
  gap: 1rem 2.25rem;
  padding-top: 0.9rem;
  border-top: 3px solid var(--foreground);
}

header { grid-column: 1 / -1; display: flex; flex-wrap: wrap; align-items: baseline; gap: 0 1rem }
h2 { font-size: 1.65rem }
.shortfall { font: 1.15rem/1.4 var(--font-heading) }

.narrowing { display: grid; gap: 1.1rem; align-self: start }

.guide { margin-bottom: 0.8rem; color: var(--muted-foreground); font-size: 0.85rem }
.guide em { color: var(--foreground) }

/* The pins are laid out as the results are. */
.catalog :global(.cards) {
  display: grid;
  grid-template-columns: repeat(auto-fill, minmax(min(15.5rem, 100%), 1fr));
  gap: 0 2rem;
  margin: 0;
  padding: 0;
  list-style: none;
}

@media (width >= 44rem) and (height >= 42rem) {
  .narrowing { position: sticky; top: 1rem }
}

@media (width < 44rem) {
  .catalog { grid-template-columns: minmax(0, 1fr) }
  .narrowing { grid-template-columns: repeat(2, minmax(0, 1fr)); align-items: start }
}
