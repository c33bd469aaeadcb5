.versions { display: grid; gap: .15rem; max-width: 22rem; padding-block: .25rem; overflow-wrap: anywhere }
.hours { --gap: .15rem .5rem }
.buttons { --gap: .25rem; flex-wrap: nowrap; padding-block: .25rem }
.correction p { margin: 0 }

/* A tablet's table has no room for the buttons side by side. */
@media (40rem < width < 56rem) {
  :global(td) .buttons { flex-direction: column; align-items: stretch }
}
