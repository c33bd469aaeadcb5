@import "stet/look";

/* The build works out the page's colors from this one. `stet doc PAGE-PARTS.look` has the classes. */
@palette { color: #3d4db7 }

:root {
  --night: #141a3a;
  --lamp: #ffc94d;

  /* Volunteering is always teal, and being sent home is always amber. */
  --released: light-dark(#0b6e66, #5fd8c9);
  --released-tint: light-dark(#dcf5f1, #11332f);
  --sent-home: light-dark(#8f4d00, #ffc266);
  --sent-home-tint: light-dark(#ffefd2, #3d2a0b);
}

.shell > header, .shell > header > nav { background: var(--night) }
.shell > header > nav a { position: relative; color: #c3c9ee }
.shell > header > nav a:hover, .shell > header > nav a[aria-current] { color: white }
.shell > header > nav a[aria-current] svg { color: var(--lamp) }

@media (min-width: 48rem) {
  .shell > header > nav a:hover, .shell > header > nav a[aria-current] { background: #ffffff1f }
}

/* On a tablet, the bar only has room for a supervisor's links. */
@media (48rem <= width < 70rem) {
  .brand span, .me .wide-only { display: none }
}

@media (48rem <= width < 58rem) {
  .shell > header > nav svg { display: none }
}

@media (max-width: 47.99rem) {
  .count { position: absolute; top: .15rem; inset-inline-start: 56% }
}

main > section { border-top: 1px solid var(--border) }
hgroup .badge { margin-inline-end: .35rem }
.brand svg { color: var(--lamp) }
.me { display: flex; align-items: center; gap: .5rem; color: inherit; text-decoration: none }
.me .wide-only { max-width: 10rem; overflow: hidden; text-overflow: ellipsis }
.count { min-width: 1.2rem; padding: 0 .3rem; border-radius: 1rem; background: var(--lamp); color: var(--night); font-size: .75rem; font-weight: 700; line-height: 1.2rem; text-align: center }
.week-links { --gap: .25rem }
.own-name { overflow-wrap: anywhere }

.badge.released { background: var(--released-tint); color: var(--released) }
.badge.sent_home { background: var(--sent-home-tint); color: var(--sent-home) }

/* A main part, with a narrower card beside it if there's room. */
.beside { display: grid; gap: 1.5rem 2rem; align-items: start }
.beside > * { min-width: 0; max-width: none; margin: 0 }

@media (min-width: 56rem) {
  .beside { grid-template-columns: 1fr 24rem }
}

.list > li { align-items: center }

/* A row's small print wraps, since it has figures that mustn't be cut off. */
.list small { white-space: normal }

/* Forms */

.slim { max-width: 28rem }
dialog.roomy { width: 40rem }
.fields { display: grid; grid-template-columns: repeat(auto-fit, minmax(8rem, 1fr)); gap: 1rem }
.zone { display: grid; gap: .4rem }
.choices { display: grid; grid-template-columns: repeat(auto-fill, minmax(10rem, 1fr)); gap: .5rem }

/* Signing in */

.welcome {
  display: grid;
  grid-template-columns: repeat(auto-fit, minmax(min(20rem, 100%), 25rem));
  place-content: center;
  align-items: center;
  gap: 2rem 4rem;
  min-height: 100dvh;
  max-width: none;
  padding: 1.5rem;
  background: linear-gradient(160deg, var(--night), #2b3487);
}

.pitch { color: white }
.pitch svg { width: 3rem; height: 3rem; color: var(--lamp) }
.pitch h1 { margin: .75rem 0; font-size: 2.5rem }
.pitch p { color: #cdd3f5; font-size: 1.1rem }
.sign-in { width: 100%; max-width: 25rem; margin-inline: auto; background: var(--card) }
.signed-out { visibility: hidden }
.sign-in-again { width: 26rem; border: 0; background: none; box-shadow: none }
.sign-in-again[open] { display: grid; gap: 1rem }
.sign-in-again > .row { order: -1 }
.sign-in-again::backdrop { background: var(--background) }
