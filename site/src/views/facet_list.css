fieldset { display: block; min-width: 0; margin: 0; padding: 0; border: 0 }
legend { margin: 0 0 0.2rem; padding: 0; font-weight: 700 }

.option { display: flex; align-items: center; gap: 0.5rem; width: 100%; padding-block: 0.18rem; cursor: pointer }
.option:hover .option-name { text-decoration: underline }
.leaves-nothing, .count { color: var(--muted-foreground) }
.count { margin-left: auto; font-variant-numeric: tabular-nums }
