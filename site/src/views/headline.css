h2 {
  font-size: clamp(1.9rem, 4.2vw, 2.9rem);
  line-height: 1.08;
  letter-spacing: -0.015em;
}

p {
  margin-top: 0.4rem;
  color: var(--foreground);
  font: 1.25rem/1.4 var(--font-heading);
}

mark {
  padding: 0 0.2em;
  background: var(--gap-fill);
  color: inherit;
  font-weight: 700;
  white-space: nowrap;
}
