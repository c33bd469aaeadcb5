.week { display: grid; gap: .5rem; padding: 0; list-style: none }

li {
  position: relative;
  display: grid;
  grid-template-columns: 9rem 1fr 1fr 6rem;
  align-items: center;
  gap: 1rem;
  margin: 0;
  padding: .75rem 1.25rem;
  border: 1px solid var(--border);
  border-radius: var(--radius);
  background: var(--card);
}

li.unplanned { border-style: dashed; background: none; color: var(--muted-foreground) }
h2 { margin: 0; font-size: 1rem }
p { margin: 0 }
small { display: block; color: var(--muted-foreground) }
li > :global(.badge) { justify-self: end }

/* A night's link covers its whole row. */
a { color: inherit; text-decoration: none }
a::after { content: ""; position: absolute; inset: 0 }
li:has(a:hover) { border-color: var(--primary) }

@media (max-width: 40rem) {
  li { grid-template-columns: 1fr auto; gap: .25rem 1rem }
  li > :global(.badge) { grid-area: 1 / 2 }
  p + p { justify-self: end }
}
