.team-picker { display: flex; align-items: baseline; gap: 0.35rem; font-size: 0.8125rem }
.team-picker select { width: auto; height: 1.75rem; min-height: 0; padding-block: 0 }
