@import "stet/look";

@palette { color: #2f5d50; gray: warm }

:root {
  --font-heading: "Iowan Old Style", Charter, "Palatino Linotype", Georgia, "Liberation Serif", serif;
  --font-size: 15px;
  --radius: 8px;

  /* Ochre marks whatever is waiting for a jury. */
  --summons: light-dark(#b7791f, #d9a441);
  --summons-soft: light-dark(#fcf3df, #332a17);
}

main.flow:not(.narrow) { max-width: 68rem }
main.flow > hgroup, .stats { padding-bottom: .75rem }
main.flow > form { max-width: none }
main form > footer { margin: 0; padding: 0; border: 0 }
h1 { font-size: 2rem; line-height: 1.15; overflow-wrap: anywhere }
h2 { font: 700 1.35rem / 1.25 var(--font-heading); text-wrap: pretty }
blockquote { margin: 0; padding-inline-start: .85rem; border-inline-start: 3px solid var(--border) }
.answer blockquote { margin-top: .4rem; white-space: pre-wrap; overflow-wrap: anywhere }

/* A column that's narrow enough for reading. */
.reading { width: 100%; max-width: 46rem; margin-inline: auto; --gap: 1.25rem }
.back { display: inline-flex; align-items: center; gap: .25rem; color: var(--muted-foreground); text-decoration: none }
textarea[name=body] { min-height: 7rem }

.with-aside { display: grid; grid-template-columns: minmax(0, 1fr); gap: 2rem }
.with-aside > * { align-content: start; justify-content: stretch }
@media (min-width: 56rem) {
  .with-aside { grid-template-columns: minmax(0, 1fr) 20rem }
}

/* A loop with a row_height has an empty element at each end, and the margin takes back their gaps. */
.long-list { display: grid; grid-template-columns: minmax(0, 1fr); gap: 1.25rem; margin-block: -1.25rem }
.long-list > * { margin: 0 }

.notice {
  display: flex;
  flex-wrap: wrap;
  align-items: center;
  gap: .75rem;
  padding: .85rem 1rem;
  border: 1px solid var(--summons);
  border-radius: var(--radius);
  background: var(--summons-soft);
}
.notice > span { flex: 1 1 14rem; overflow-wrap: anywhere }
.notice small { display: block }

.count { min-width: 1.2rem; padding: 0 .3rem; border-radius: 1rem; background: #f0b840; color: #2b1d00; font-size: .75rem; font-weight: 700; line-height: 1.2rem; text-align: center }

/* On a phone the links are stacked icons, so a count sits on its icon's corner. */
@media (max-width: 48rem) {
  nav a { position: relative }
  nav .count { position: absolute; top: .1rem; inset-inline-start: calc(50% + .5rem) }
}

.own-account { display: flex; align-items: center; gap: .5rem; color: inherit; text-decoration: none }
.own-account .wide-only { max-width: 10rem; overflow: hidden; text-overflow: ellipsis; white-space: nowrap }

.sign-in { width: 100%; max-width: 24rem; margin-inline: auto }
.sign-in button { width: 100% }
.signed-out { visibility: hidden }
.sign-in-again { width: 26rem; border: 0; background: none; box-shadow: none }
.sign-in-again[open] { display: grid; gap: 1rem }
.sign-in-again > .row { order: -1 }
.sign-in-again::backdrop { background: var(--background) }
fieldset[name=code] { display: contents }
