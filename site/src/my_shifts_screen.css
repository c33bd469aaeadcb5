.next {
  display: grid;
  grid-template-columns: repeat(auto-fit, minmax(min(20rem, 100%), 1fr));
  align-items: center;
  gap: 1.25rem 2rem;
  padding: clamp(1.25rem, 3vw, 2.25rem);
  border-radius: calc(var(--radius) * 2);
  background: linear-gradient(135deg, var(--night), #2b3487);
  color: white;
}

.next h2 { margin: .25rem 0; font-size: 1.9rem }
.next p { margin: 0; color: #cdd3f5 }
.next .when { color: var(--lamp); font-weight: 600 }

.choice { display: grid; gap: .5rem; padding: 1.25rem; border-radius: var(--radius); background: #ffffff14 }
.choice label { font-size: 1.2rem; font-weight: 600 }
.choice input { width: 1.5rem; height: 1.5rem }
.choice h3 { margin: 0; font-size: 1.3rem }
.choice small { color: var(--lamp); font-size: 1rem; font-weight: 600 }

.line { display: flex; flex-wrap: wrap; align-items: center; gap: .35rem }
.line strong { margin-inline-end: .5rem; color: var(--lamp) }
.spot { width: .7rem; height: .7rem; border-radius: 50%; background: #ffffff40 }
.spot.mine { width: 1rem; height: 1rem; background: var(--lamp) }

.tick label { align-items: center; cursor: pointer }
.later .tick { flex: none; width: 6.5rem }
.sheets .button, .corrections .button { min-width: 5.5rem }
