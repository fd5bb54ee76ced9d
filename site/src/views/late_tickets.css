.late-tickets :global(tr) { --row-background: var(--card) }
.late-tickets :global(tbody tr:hover) { --row-background: var(--muted) }
.late-tickets :global(th) { background: var(--card) }
.row-link { color: var(--primary-text); text-align: start }

@media (width >= 48rem) {
  .row-link { white-space: nowrap }
}

@media (48rem <= width < 75rem) {
  .late-tickets :global(table) { font-size: 0.75rem }
}
