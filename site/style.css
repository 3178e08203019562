@import "stet/look";

/* Clay tile and limewash. The build works out the other colors from these. */
@palette { color: #a8482a; gray: warm }

:root {
  --font-heading: "Iowan Old Style", "Palatino Linotype", Charter, Georgia, serif;
  --font-size: 1rem;
  --radius: 10px;
}

/* A name may be one long word, so any text can break where it has to. */
body { overflow-wrap: anywhere }
[role=option], .pin-first th { white-space: normal; overflow-wrap: anywhere }

/* The header has room for one line. */
.shell > header > .brand { min-width: 0 }
.shell > header > nav { flex: none }
.brand span, .own-name { overflow: hidden; white-space: nowrap; text-overflow: ellipsis }
.own-name { max-width: 10rem }

/* A screen's main column, and a narrower one that goes below it on a small screen. */
.with-aside { display: grid; grid-template-columns: minmax(0, 1fr); gap: 2.5rem; align-items: start }
.with-aside:not(:first-of-type) { margin-top: 2rem }
@media (min-width: 60rem) {
  .with-aside { grid-template-columns: minmax(0, 1fr) 23rem }
}

/* An icon on a tinted square. */
.tile {
  display: inline-grid;
  flex: none;
  place-items: center;
  width: 2.5em;
  height: 2.5em;
  border-radius: .625em;
  color: var(--primary-text);
  background: color-mix(in srgb, currentColor 13%, transparent);
}
.tile svg { width: 1.25em; height: 1.25em }

/* A card with one thing to say, and what to do about it. */
.notice { display: grid; gap: 1rem; justify-items: center; padding: 2.5rem 1.5rem; text-align: center }
.notice > * { margin: 0 }
.notice .tile { font-size: 1.6rem }
.notice p { max-width: 28rem }

.prompt {
  display: flex;
  flex-wrap: wrap;
  align-items: center;
  justify-content: space-between;
  gap: .5rem 1rem;
  padding: .75rem 1rem;
  border-radius: var(--radius);
  background: var(--selected);
}
.prompt p { margin: 0 }

.list > li { align-items: center; column-gap: .75rem }
.list > li > div, .list small { white-space: normal; overflow-wrap: anywhere }
nav .badge { background: var(--primary); color: var(--primary-foreground); border-radius: 1rem }

.houses a { color: inherit; text-decoration: none; flex-wrap: nowrap; gap: 1rem }
.houses a:hover { border-color: var(--primary) }

.roomy { --gap: 2rem }
.roomy > .stack:not(.tight) { --gap: 1rem }
.tight { --gap: .375rem }
footer > .apart { margin-inline-end: auto }
.field-pair { display: grid; grid-template-columns: 1fr 1fr; gap: 1rem; align-items: start }

.sign-in { width: 100%; max-width: 24rem; margin-inline: auto }
.signed-out { visibility: hidden }
.sign-in-again { width: 26rem; border: 0; background: none; box-shadow: none }
.sign-in-again[open] { display: grid; gap: 1rem }
.sign-in-again > .row { order: -1 }
.sign-in-again::backdrop { background: var(--background) }
fieldset[name=code] { display: contents }

/* Three figures fit across a phone if they're smaller. */
@media (max-width: 40rem) {
  .stats { display: flex; flex-wrap: wrap; gap: .75rem }
  .stats > div { flex: 1 1 auto }
  .stats dt { font-size: .8rem }
  .stats dd { font-size: 1.4rem }
}

@media print {
  .no-print { display: none }
}
