.routes { display: grid; grid-template-columns: minmax(0, 1fr); gap: 0.4rem; margin-top: 0.5rem }
.earlier { font-size: 0.8125rem }
.routes :global(tbody tr:has([aria-expanded="true"])) { --row-background: var(--selected) }

@media (forced-colors: active) {
  .routes :global(tbody tr:has([aria-expanded="true"])) { outline: 2px solid Highlight; outline-offset: -1px }
}
