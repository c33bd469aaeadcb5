.beside { margin-top: 2rem }
.crew { --gap: 1.75rem }

/* The planner comes first on a phone, and stays in view beside the crew on anything wider. */
@media (min-width: 56rem) {
  .side { order: 1; position: sticky; top: 5rem }
}
