ol { padding: 0; list-style: none }
p { margin: 0; overflow-wrap: anywhere }

/* Each event is a dot on a line. */
li { position: relative; margin: 0; margin-inline-start: .3rem; padding: 0 1.25rem .9rem; border-inline-start: 2px solid var(--border) }
li:last-child { border-color: transparent }

li::before {
  content: "";
  position: absolute;
  inset-inline-start: calc(-.3rem - 1px);
  top: .35rem;
  width: .6rem;
  height: .6rem;
  border-radius: 50%;
  background: var(--primary);
}
