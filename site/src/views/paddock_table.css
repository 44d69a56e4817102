/* A high-contrast theme highlights the chosen name, and the table would keep its own ink on that. */
@media (forced-colors: active) {
  .row-link[aria-current] { background: Highlight; color: HighlightText }
}
