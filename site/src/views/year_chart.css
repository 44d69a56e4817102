.plot {
  --gutter: 2.6rem;
  height: clamp(14rem, 26vw, 19rem);
  margin: 2.2rem 0 2rem var(--gutter);
}

figcaption { margin-bottom: 0.6rem; color: var(--muted-foreground) }
figcaption strong { color: var(--foreground) }
