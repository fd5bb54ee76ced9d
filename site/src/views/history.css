.history h3 { margin: 0 0 0.25rem; font-size: 0.875rem }
.history ol { margin: 0; padding: 0; font-size: 0.8125rem }
.history li { display: grid; grid-template-columns: 1fr 9rem 10rem; margin: 0; padding: 0.3rem 0 }
.history li + li { border-top: 1px solid var(--border) }
.history small { color: var(--muted-foreground); font-size: inherit }
.what { display: flex; align-items: center; gap: 0.5rem }

@media (width < 48rem) {
  .history li { grid-template-columns: 1fr auto }
  .what { grid-column: 1 / -1; font-weight: 600 }
}
