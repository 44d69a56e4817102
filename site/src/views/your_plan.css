.plan {
  display: grid;
  grid-template-columns: minmax(0, 1fr);
  gap: 0.75rem;
  margin-top: 2rem;
  padding-top: 0.9rem;
  border-top: 3px solid var(--foreground);
}

header { display: flex; flex-wrap: wrap; align-items: baseline; gap: 0 1rem }
h2 { font-size: 1.65rem; scroll-margin-top: 1.5rem }
.start { color: var(--muted-foreground) }
.alert { margin-top: 1rem }
