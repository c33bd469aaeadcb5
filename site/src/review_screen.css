.times { display: grid; max-width: 20rem; padding-block: .25rem; overflow-wrap: anywhere }
.times span { white-space: nowrap }
.pays { display: flex; align-items: center; justify-content: end; gap: .75rem }
.pays strong { min-width: 3.75rem }

@media (max-width: 40rem) {
  .times { padding: 0 }
  .pays { justify-content: start }
}

/* On a tablet, the bars make way for the buttons. */
@media (40rem < width < 64rem) {
  .pays :global(.bar), .bar-key { display: none }
}
