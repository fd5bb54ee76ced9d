.ticket { width: min(60rem, 100vw - 1rem); max-width: none }
.ticket header { display: flex; flex-wrap: nowrap; align-items: start; justify-content: space-between; gap: 1rem }

.promise { margin-top: 0.75rem; display: grid; gap: 0.4rem; padding: 0.75rem; border: 1px solid var(--border); border-radius: 0.6rem }
.promise h3 { margin: 0; font-size: 0.875rem }
.verdict, .kind { font-size: 0.8125rem }
