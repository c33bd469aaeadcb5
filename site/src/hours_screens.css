.nights, .report { margin-top: 2rem }

.nights li { display: grid; grid-template-columns: 11rem 13rem 1fr 4.5rem; gap: .5rem 1.5rem }
.nights .marks { --gap: .35rem; flex-wrap: wrap }
.paid { font-variant-numeric: tabular-nums; text-align: end }

@media (max-width: 48rem) {
  .nights li { grid-template-columns: minmax(8.5rem, 1fr) auto 4rem; column-gap: .75rem }
  .marks { grid-column: 2 / 4; justify-content: end }
  .picture { grid-column: 1 / 3 }
}
