@media (width >= 48rem) {
  .row-link { white-space: nowrap }
  .late-tickets :global(:is(th, td):not(:first-child)) { padding-inline-start: 0.5rem }
}

@media (79rem <= width < 88rem) {
  .late-tickets :global(table) { font-size: 0.8125rem }
}

@media (48rem <= width < 79rem) {
  .late-tickets :global(table) { font-size: 0.75rem }
  .late-tickets :global(:is(th button, td:last-child)) { white-space: normal }
  .row-link { min-width: 8rem; white-space: normal }
}
