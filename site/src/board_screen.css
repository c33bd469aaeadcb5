.board { display: grid; gap: 2rem; align-items: start }
.crew { --gap: 1.75rem; min-width: 0 }
.crew > :global(button) { justify-self: start; align-self: start }
.side h2, .side p { margin: 0 }

@media (min-width: 56rem) {
  .board { grid-template-columns: 1fr 24rem }
  .side { order: 1; position: sticky; top: 5rem }
}
