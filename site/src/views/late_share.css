.headline { display: grid; grid-template-columns: auto 1fr; gap: 0 0.75rem; align-items: center; line-height: 1.2 }
.headline strong { grid-row: span 2; color: var(--overdue); font-size: 2.25rem; letter-spacing: -0.02em }
.unanswered { font-size: 0.8125rem }

.team-scores { flex: 1; display: grid; align-content: space-evenly; gap: 0.45rem; margin: 0; padding: 0 }
.team-scores li { display: grid; grid-template-columns: 1fr auto 3.75rem; gap: 0.1rem 0; align-items: baseline; margin: 0 }
.team-scores b { text-align: end }
.team-scores :global(.share-meter) { grid-column: 1 / -1 }
.team-scores .unanswered { grid-column: 1 / -1; font-size: 0.75rem }
