.weeks { display: grid; grid-template-columns: repeat(auto-fit, minmax(14rem, 1fr)); gap: 1.25rem 2rem }
.weeks article { display: grid; gap: 0.5rem; align-content: start }
.weeks h3 { font-size: 0.875rem }
.weeks h3 small { font-weight: 400 }

.week { display: grid; gap: 2px; color: var(--muted-foreground); font-size: 0.6875rem }
.day { display: grid; grid-template-columns: 1.9rem; grid-auto-flow: column; grid-auto-columns: 1fr; gap: 2px; align-items: center }
.hour { display: grid; place-items: center; height: 1.5rem; border-radius: 3px; background: var(--secondary) }

.hour.missed {
  background: color-mix(in srgb, var(--overdue) calc(14% + 0.5 * var(--heat)), var(--card));
  color: var(--foreground);
}

.holidays { display: flex; flex-wrap: wrap; gap: 0.25rem; margin: 0; padding: 0; list-style: none; font-size: 0.75rem }
.holidays li { margin: 0; padding: 0.1rem 0.45rem; border-radius: 0.3rem; background: var(--holiday) }

@media (40rem <= width < 70rem) {
  .weeks { grid-template-columns: 1fr 1fr }
}

@media (forced-colors: active) {
  .hour, .holidays li { border: 1px solid var(--idle) }
  .hour.missed { forced-color-adjust: none; color: CanvasText }
}
