h2 { display: flex; flex-wrap: wrap; align-items: baseline; gap: 0 .75rem; margin: 0 0 .5rem }
h2 small { color: var(--muted-foreground); font-size: .85rem; font-weight: 400 }
li { padding-inline: .75rem; flex-wrap: nowrap }
li > div { min-width: 0 }
li.released { background: var(--released-tint) }
li.sent-home { background: var(--sent-home-tint) }
input { width: 1.25rem; height: 1.25rem }
ol { counter-reset: position }
.position::before { counter-increment: position; content: counter(position) }
.position { min-width: 1.1rem; color: var(--muted-foreground); font-variant-numeric: tabular-nums; text-align: end }
.marks { --gap: .35rem; justify-content: end; margin-inline-start: auto }
.gone li { flex-wrap: wrap }
.gone li > div { flex: 1 0 12rem }
