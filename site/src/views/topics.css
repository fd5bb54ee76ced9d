.choices { flex: 1; display: grid; margin: 0 -0.5rem }

.topic {
  display: grid;
  grid-template-columns: 7.5rem 3.25rem 1fr 4.75rem;
  gap: 0.4rem;
  align-items: center;
  padding: 0.3rem 0.5rem;
  border-radius: 0.4rem;
  text-align: start;
  white-space: nowrap;
}

.topic:hover { background: var(--muted) }
.topic[aria-pressed="true"] { background: var(--selected); box-shadow: inset 0 0 0 1px var(--running) }
.topic small, .late { text-align: end }

/* The look would give the chosen topic's words the color that goes on a highlight. */
@media (forced-colors: active) {
  .topic[aria-pressed="true"] {
    forced-color-adjust: auto;
    border-color: Highlight;
    outline: 3px solid Highlight;
    outline-offset: -3px;
    color: ButtonText;
  }
}
