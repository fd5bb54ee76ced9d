@import "stet/look";

@palette { color: #1f6f8b; gray: warm }

/* Each state of a clock has one color, wherever it's drawn. */
:root {
  --overdue: light-dark(#d43d2a, #ff7a66);
  --running: light-dark(#1f6f8b, #56b6d8);
  --stopped: light-dark(#9cc7d6, #2f6274);
  --customer: light-dark(#e8c578, #9a7d3c);
  --holiday: light-dark(#e6daf5, #3d3152);
  --idle: light-dark(#cbc6bd, #55514b);
}

.is-overdue { --mark: var(--overdue) }
.is-running { --mark: var(--running) }
.is-stopped { --mark: var(--stopped) }
.is-customer { --mark: var(--customer) }

html, body { background: light-dark(#f5f2ec, #141312) }

.dashboard {
  display: grid;
  grid-template-columns: minmax(0, 1fr) 23rem;
  gap: 0.875rem;
  max-width: 88rem;
  margin: 0 auto;
  padding: 0 1.5rem 2rem;
  font-variant-numeric: tabular-nums;
}

.masthead, .full-width { grid-column: 1 / -1 }
.masthead { display: flex; flex-wrap: wrap; align-items: center; gap: 0.5rem 0.75rem; padding-top: 1rem }
.masthead > svg { width: 2.25rem; height: 2.25rem; color: var(--overdue) }
.masthead hgroup { flex: 1 1 min(32rem, 80%); gap: 0 }
.masthead h1 { font-size: 1.35rem }

.panel {
  display: flex;
  flex-direction: column;
  gap: 0.625rem;
  min-width: 0;
  padding: 0.875rem 1.125rem;
  border: 1px solid var(--border);
  border-radius: 0.75rem;
  background: var(--card);
}

/* These keep a drag smooth. Each panel is painted apart from the rest, and those that are far out
   of sight keep their last size, and aren't laid out until the drag is over. A mouse on the
   slider never unsettles the period, but its drag has to be just as smooth. */
.panel { contain: content; contain-intrinsic-height: auto 30rem }
.arrivals:is(.unsettled, :has(.days-slider:active)) ~ .panel { content-visibility: auto }

.panel > header { display: flex; flex-wrap: wrap; align-items: baseline; gap: 0.25rem 0.75rem }
.panel > header h2 { font-size: 1rem }
.panel > header p { flex: 1 1 7rem; color: var(--muted-foreground); font-size: 0.8125rem }

.fine-print { color: var(--muted-foreground); font-size: 0.75rem }

/* Parts that the tables share. */
.panel tr { --row-background: var(--card) }
.panel tbody tr:hover { --row-background: var(--muted) }
.panel th { background: var(--card) }
.panel .row-link { color: var(--primary-text); text-align: start }

/* Parts that the charts share. */
.chart { padding: 0 0.5rem 0 1.75rem }
.plot { position: relative }
.gridline { position: absolute; inset-inline: 0; border-top: 1px solid var(--border); pointer-events: none }
.gridline span { position: absolute; right: calc(100% + 0.4rem); translate: 0 -55% }
.axis, .gridline { color: var(--muted-foreground); font-size: 0.6875rem; white-space: nowrap }

.legend { display: flex; flex-wrap: wrap; gap: 0.25rem 0.875rem; margin: 0; padding: 0; font-size: 0.75rem }
.legend li { display: flex; align-items: center; gap: 0.35rem; margin: 0 }
.swatch { display: inline-block; flex: none; width: 0.7rem; height: 0.7rem; border-radius: 3px; background: var(--mark) }

/* A tooltip lies over the marks next to its own, which still have to be reachable. */
.tip { pointer-events: none }

/* The inner edges of the thumbs point at the middles of the bars. */
.days-slider { margin-inline: calc(0.55% - 16px) }

@media (width < 62rem) {
  .dashboard { grid-template-columns: minmax(0, 1fr); padding-inline: 0.625rem }
}

@media (width < 40rem) {
  .panel { padding-inline: 0.75rem }
  :is(.arrivals, .full-width) > header p { flex-basis: 100%; order: 1 }
}

/* A contrast theme would paint every background like the page's. So marks keep their own colors,
   with the faint ones made strong enough to stand out from a light or a dark theme. */
@media (forced-colors: active) {
  :root {
    --overdue: light-dark(#d00000, #ff6a55);
    --running: light-dark(#002d72, #a8e8ff);
    --stopped: light-dark(#2b93b8, #3a8cad);
    --customer: light-dark(#ad8500, #ffd500);
    --holiday: light-dark(#7a2fd0, #c9a0ff);
    --idle: light-dark(#8a8a8a, #808080);
  }

  .swatch { forced-color-adjust: none }

  /* The browser's own sliders would each be filled from the left, and not between the thumbs. */
  .days-slider input { --ring: var(--running); --input: var(--idle); forced-color-adjust: none; appearance: none }
}
