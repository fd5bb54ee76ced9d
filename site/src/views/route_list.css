.route-list {
  display: grid;
  grid-template-columns: minmax(0, 1fr);
  gap: 0.4rem;
  padding: 0.5rem 0.75rem 0.75rem;
  border: 1px solid var(--border);
  border-radius: 0.6rem;
}

.route-list header { display: flex; flex-wrap: nowrap; align-items: center; justify-content: space-between }
