.strip {
  --names: 6rem;
  position: relative;
  display: grid;
  grid-template-columns: var(--names) minmax(0, 1fr);
  padding-top: 1.4rem;
}

.party { display: grid; align-content: center; font-size: 0.8125rem; line-height: 1.25 }
.times { grid-column: 2 }

.track { position: relative; height: 2.75rem; margin-top: -1px; border: 1px solid var(--border) }
.track > div { position: absolute; inset-block: 0 }
.shift { background: var(--accent) }
.day-off { background: var(--holiday) }

.track > .piece { inset-block: 43%; background: var(--stopped) }
.track > .phase-running { inset-block: 20%; min-width: 1px; background: var(--running) }
.track > .phase-with_customer { inset-block: 32%; background: var(--customer) }
.track > .late { background: var(--overdue) }
.track > .piece:focus-visible { z-index: 1; outline: 2px solid var(--foreground); outline-offset: 1px }

.overlay { position: absolute; inset: 0 1px 1.25rem calc(var(--names) + 1px); pointer-events: none }
.deadline { position: absolute; inset-block: 0; width: 2px; margin-left: -1px; background: var(--overdue) }
.deadline span { position: absolute; padding: 0 0.4rem; color: var(--destructive); font-size: 0.75rem; font-weight: 600; white-space: nowrap }
.deadline.on-right span { right: 0 }

/* What's behind the pieces is outlined or hatched, since a strong fill would hide them. */
@media (forced-colors: active) {
  .track > div, .deadline { forced-color-adjust: none }
  .deadline span { color: CanvasText }
  .shift { border: 1px solid var(--idle); background: color-mix(in srgb, CanvasText 22%, Canvas) }
  .day-off { background: repeating-linear-gradient(135deg, var(--holiday) 0 1.5px, Canvas 0 4.5px) }
}
