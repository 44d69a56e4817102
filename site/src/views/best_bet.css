.best-bet {
  display: flex;
  align-items: center;
  justify-content: space-between;
  gap: 1rem;
  min-height: 3.1rem;
  margin-bottom: 0.75rem;
  padding: 0.5rem 0.6rem 0.5rem 0.9rem;
  background: color-mix(in srgb, var(--gain-fill) 30%, var(--paper));
}

p { font: 1.12rem/1.35 var(--font-heading); overflow-wrap: anywhere }
small { display: block; color: inherit; font: 0.85rem/1.5 var(--font-sans) }
button { flex: none }
