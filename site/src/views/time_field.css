input { width: 3.75rem; padding-inline: 0.25rem; text-align: center }
input:invalid { color: var(--destructive) }
