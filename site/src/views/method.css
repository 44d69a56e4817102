footer {
  display: grid;
  grid-template-columns: repeat(auto-fit, minmax(min(20rem, 100%), 1fr));
  gap: 0.6rem 2rem;
  margin-top: 2.5rem;
  padding-top: 0.9rem;
  border-top: 4px double var(--foreground);
}

h2 { grid-column: 1 / -1; font-size: 1.3rem }
p { color: var(--muted-foreground); font-size: 0.85rem }
strong { color: var(--foreground) }
