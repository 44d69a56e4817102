aside {
  display: flex;
  flex-direction: column;
  gap: 0.5rem;
}

h2 { font-size: 1.3rem }
p, .link { font-size: 0.85rem }
.row { justify-content: space-between }

ul { margin: 0; padding: 0; list-style: none; border-top: 1px solid var(--foreground) }
li { margin: 0; border-bottom: 1px solid var(--rule) }

.entry {
  display: flex;
  align-items: center;
  justify-content: space-between;
  gap: 0.5rem;
  width: 100%;
  padding: 0.42rem 0.25rem;
  color: var(--muted-foreground);
  line-height: 1.3;
  outline-offset: -2px;
  overflow-wrap: anywhere;
}

.entry:hover { background: var(--eaten-fill) }
.entry strong { display: block; color: var(--foreground) }

@media (width >= 58rem) {
  aside { padding-left: 1.5rem; border-left: 1px solid var(--rule) }

  /* A farm with many paddocks mustn't push the results away from the chart. */
  ul { max-height: 24rem; overflow-y: auto }
}

@media (width < 58rem) {
  ul { display: grid; grid-template-columns: repeat(auto-fill, minmax(9.5rem, 1fr)); column-gap: 1rem }
  .entry { gap: 0; padding-inline: 0 }
}
