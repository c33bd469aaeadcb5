h2, p, dl, dd { margin: 0 }

.stepper { display: flex; align-items: center; gap: .25rem }
.stepper span { flex: 1 }
.stepper button { width: 2.75rem; height: 2.75rem }
.stepper input { width: 4.5rem; height: 2.75rem; padding: 0; font-size: 1.75rem; font-weight: 700; text-align: center }

dl { display: grid; grid-template-columns: 1fr; gap: .5rem }
dl > div { display: flex; align-items: baseline; gap: .75rem }
.who dt { flex: none; width: 5.5rem; justify-content: center }

.cost { padding-top: 1rem; border-top: 1px solid var(--border) }
.cost > div { justify-content: space-between }
.cost dd { font-weight: 600; font-variant-numeric: tabular-nums; white-space: nowrap }
.main dt { color: var(--foreground); font-weight: 600 }
.main dd { font-size: 1.75rem; font-weight: 700 }
.main small { display: block; color: var(--muted-foreground); font-weight: 400 }
.costly dd { color: var(--sent-home) }
.primary { justify-content: center; width: 100%; min-height: 2.75rem }
