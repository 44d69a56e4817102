.trial {
  --background: var(--paper);
  --card: var(--paper);
  --popover: var(--paper);
  width: 70rem;
  max-width: calc(100vw - 1rem);
  max-height: calc(100dvh - 1.5rem);
}

.heading {
  display: grid;
  grid-template-columns: minmax(0, 1fr) 14.5rem auto;
  align-items: start;
  gap: 0.75rem 1.5rem;
}

h2 { font-size: clamp(1.5rem, 3.5vw, 2rem); line-height: 1.15; overflow-wrap: anywhere }
.traits, .rows-note, .promise { color: var(--muted-foreground); font-size: 0.85rem }
h3 { margin-bottom: 0.25rem; padding-top: 0.5rem; border-top: 1px solid; font-size: 1.3rem }
.promise { margin-top: 0.75rem }
.note { margin-top: 0.25rem; font: italic 1.05rem/1.35 var(--font-heading) }

.unsuited {
  margin-top: 0.75rem;
  padding-left: 0.75rem;
  border-left: 3px solid;
  color: var(--loss-ink);
  font-weight: 700;
}

.years {
  display: grid;
  grid-template-columns: repeat(auto-fit, minmax(min(21rem, 100%), 1fr));
  gap: 0 2.5rem;
  margin-top: 1rem;
}

@media (width < 44rem) {
  .heading { grid-template-columns: minmax(0, 1fr) auto; column-gap: 0 }
  .heading > button { grid-area: 1 / 2 }
}
