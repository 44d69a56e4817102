/* The data table numbers the columns that it's sorted by, which reads as part of their headings. */
.paddocks :global(th button small) { display: none }

/* A high-contrast theme highlights the chosen name, and the table would keep its own ink on that. */
@media (forced-colors: active) {
  .row-link[aria-current] { background: Highlight; color: HighlightText }
}
