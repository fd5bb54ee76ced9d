/* This is only for the keyboard, which would otherwise have to pass through every dot. */
.skip:not(:focus) { position: absolute; clip-path: inset(50%) }

.lane { display: grid; grid-template-columns: 17rem repeat(5, minmax(0, 1fr)); contain: content }
.lane + .lane { border-top: 1px solid var(--border) }
.lane.at-work { background: color-mix(in srgb, var(--running) 8%, transparent) }
.lane.at-work .holder :global(svg) { color: var(--running) }

.band { padding: 0 0.5rem 0.25rem }
.band b { margin-left: 0.25rem; color: var(--foreground); font-size: 0.9375rem }

.holder { display: grid; grid-template-columns: auto 1fr; gap: 0 0.6rem; align-content: center; padding: 0 0.5rem; line-height: 1.3 }
.holder :global(svg) { grid-row: span 2; align-self: center; color: var(--muted-foreground) }
.holder b { margin-left: 0.25rem }

.dots {
  display: flex;
  flex-wrap: wrap;
  gap: 2px;
  align-content: center;
  min-height: 3.125rem;
  padding: 0.3rem 0.5rem;
  border-left: 1px solid var(--border);
}

.dot { width: 12px; height: 12px; min-height: 0; padding: 0; border-radius: 50%; background: var(--mark) }
.dot:hover { outline: 2px solid var(--foreground) }

/* An overdue ticket that's paused is a ring, so that it differs by more than color. */
.is-overdue.paused { border: 2px solid var(--mark); background: none }

.key { display: flex; flex-wrap: wrap; justify-content: space-between; align-items: baseline; gap: 0.25rem 0.875rem }
.key .swatch { border-radius: 50% }

@media (width < 48rem) {
  .lane { grid-template-columns: repeat(5, minmax(0, 1fr)) }
  .holder { grid-column: 1 / -1; padding-block: 0.3rem }
  .band { display: grid; align-content: space-between; padding-inline: 0.25rem }
  .band b { margin: 0 }
  .dots { min-height: 1.5rem; padding-inline: 0.25rem; align-content: start }
}

@media (forced-colors: active) {
  .dot { forced-color-adjust: none; border: none }
  .lane.at-work { outline: 2px solid Highlight; outline-offset: -2px }
}
