.decide { --gap: .25rem; flex-wrap: nowrap; padding-block: .25rem }

/* The dialog may be drawn inside a table's cell, whose text doesn't wrap. */
.returning { white-space: normal; text-align: start }
