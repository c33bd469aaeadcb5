.decide { --gap: .25rem; flex-wrap: nowrap; padding-block: .25rem }

/* The dialog may be drawn inside a table's cell, whose text doesn't wrap. */
.returning { white-space: normal; text-align: start }

/* A tablet's table has no room for the buttons side by side. */
@media (40rem < width < 56rem) {
  :global(td) .decide { flex-direction: column; align-items: stretch }
}
