.time-controls { display: flex; flex-wrap: wrap; align-items: center; align-self: center; gap: 0.25rem }
.time-controls :global(:is(select, input)) { height: 1.75rem; min-height: 0; padding-block: 0 }
.time-controls select { width: auto }
.time-controls .primary { width: 5.25rem }
