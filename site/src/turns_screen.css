.marks { display: flex; flex-wrap: wrap; gap: 3px }
.legend { --gap: .25rem 1.25rem; color: var(--muted-foreground) }
.legend small { display: flex; align-items: center; gap: .4rem }

/* The outcomes differ in shape as well as color. */
.mark { box-sizing: border-box; width: .8rem; height: .8rem; border-radius: 50% }
[data-outcome=stayed] { background: var(--input); scale: .45 }
[data-outcome=kept] { border: 2px solid var(--released) }
[data-outcome=released] { background: var(--released) }
[data-outcome=sent_home] { border-radius: 2px; background: #f0a726 }
[data-outcome=absent] { border-radius: 0; background: var(--destructive); scale: .8 .2 }
