.week { display: grid; gap: .5rem; padding: 0; list-style: none }

li {
  position: relative;
  display: grid;
  grid-template-columns: 9rem 1fr auto;
  align-items: center;
  gap: 1rem;
  margin: 0;
  padding: .75rem 1.25rem;
  border: 1px solid var(--border);
  border-radius: var(--radius);
  background: var(--card);
}

li.unplanned { border-style: dashed; background: none; color: var(--muted-foreground) }
h2 { margin: 0; font-size: 1rem }
small { display: block }
