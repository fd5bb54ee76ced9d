/* The legend has its own line, so that a badge doesn't push the team's choice aside. */
.backlog .legend { flex-basis: 100%; justify-content: end }

.equation { display: grid; grid-template-columns: repeat(5, 1fr); gap: 0; margin: 0; text-align: center }
.equation > div { position: relative; display: flex; flex-direction: column-reverse }
.equation dd { margin: 0; font-size: clamp(1rem, 4vw, 1.6rem); font-weight: 650; line-height: 1.15 }
.sign { position: absolute; left: 0; translate: -50%; color: var(--muted-foreground); font-weight: 300 }
.equation.with-transfers { grid-template-columns: repeat(7, 1fr); white-space: nowrap }
.equation.with-transfers dt { padding-inline: 0.25rem }
.equation.with-transfers dd { font-size: clamp(1rem, 2vw, 1.6rem) }

.backlog .chart { flex: 1; display: flex; flex-direction: column }
.curve { flex: 1; min-height: 9rem; margin-top: 1rem }
.curve > svg { position: absolute; width: 100%; height: 100%; scale: 1 -1 }
.curve polygon { fill: var(--mark) }

.peaks { display: flex; flex-wrap: wrap; justify-content: center; gap: 0.25rem 0.75rem; margin: 0; padding: 0 }
.peaks li { display: flex; align-items: center; min-height: 1.75rem; margin: 0; color: var(--muted-foreground); font-size: 0.8125rem }

@media (width < 40rem) {
  .backlog .legend { justify-content: start }
  .equation.with-transfers { grid-template-columns: repeat(4, 1fr); row-gap: 0.5rem }
}
