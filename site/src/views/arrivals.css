.arrivals .chart { flex: 1; display: flex; flex-direction: column }
.bars { flex: 1; min-height: 7rem; cursor: crosshair; touch-action: pan-y; user-select: none }
.bars { display: grid; grid-auto-flow: column; grid-auto-columns: 1fr; grid-template-rows: 100%; align-items: end }

.bar { position: relative; z-index: 1; margin: 0 10%; border-radius: 2px 2px 0 0; background: var(--idle) }
.bar.chosen { background: var(--running) }
.bars:has(.brush) .bar.chosen { cursor: grab }

.brush {
  position: absolute;
  inset-block: 0;
  cursor: grab;
  border-inline: 1px solid var(--running);
  background: color-mix(in srgb, var(--running) 10%, transparent);
}

.incidents { position: relative; height: 1.9rem }

.incidents button {
  position: absolute;
  translate: -50%;
  height: 1.5rem;
  min-height: 0;
  padding: 0 0.6rem;
  border-radius: 1rem;
  font-size: 0.75rem;
  white-space: nowrap;
}

.incidents button[aria-pressed="true"] { background: var(--primary); color: var(--primary-foreground) }

@media (prefers-reduced-motion: no-preference) {
  .bar { transition: height 0.25s }
}

@media (width < 40rem) {
  .incidents { display: flex; justify-content: center; gap: 0.25rem; margin-left: -1.25rem }
  .incidents button { position: static; translate: none }
}

@media (forced-colors: active) {
  .bar, .brush { forced-color-adjust: none }
}
