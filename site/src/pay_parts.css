.bar { position: relative; display: flex; min-width: 6rem; height: .75rem; border-radius: 3px; background: var(--muted) }
.pay .bar { height: 1.5rem }
.worked { border-radius: 3px 0 0 3px; background: var(--primary) }
.top-up { background: #f0a726 }
.given-up { background: repeating-linear-gradient(135deg, var(--released) 0 1.5px, transparent 1.5px 5px) }
.mark { position: absolute; inset-block: -3px; width: 2px; background: var(--foreground) }

h2, .pay p, dl, dd { margin: 0 }
.total, dl > div { display: flex; align-items: baseline; justify-content: space-between; gap: 1rem }
output { font-size: 2rem; font-weight: 700 }
dl { display: grid; grid-template-columns: 1fr; gap: .5rem }
dt { color: var(--foreground); font-size: inherit }
dd { font-weight: 600; font-variant-numeric: tabular-nums }
i { display: inline-block; width: .75rem; height: .75rem; margin-inline-end: .5rem; border-radius: 2px }
i.line { width: 2px; background: var(--foreground) }
.key { --gap: .25rem 1.25rem; color: var(--muted-foreground) }
.key small { display: flex; align-items: center }
.sent { --gap: .25rem 1.25rem; grid-column: 1 / -1; padding: 0; list-style: none; color: var(--muted-foreground); font-size: .875rem }
