.plan {
  display: grid;
  grid-template-columns: minmax(0, 1fr);
  gap: 0.75rem;
  margin-top: 2rem;
  padding-top: 0.9rem;
  border-top: 3px solid var(--foreground);
}

header { display: flex; flex-wrap: wrap; align-items: baseline; gap: 0 1rem }
h2 { font-size: 1.65rem; scroll-margin-top: 1.5rem }
.total { font: 1.15rem/1.4 var(--font-heading) }
.start, .guide { color: var(--muted-foreground) }
.guide { font-size: 0.85rem }
.alert { margin-top: 1rem }

.plan-years {
  display: grid;
  grid-template-columns: repeat(auto-fit, minmax(min(20rem, 100%), 1fr));
  gap: 1.25rem 2rem;
}

/* The settled year isn't a sixth year, so it's boxed off from the five. */
.plan-years > .apart {
  --paper: light-dark(#f0ecdd, #23251e);
  border-top: 0;
  background: var(--paper);
  box-shadow: 0 0 0 0.6rem var(--paper);
}
