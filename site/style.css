@import "stet/look";

@palette { color: #4338a8; gray: warm }

:root {
  --font-heading: "Iowan Old Style", "Palatino Linotype", Charter, Georgia, serif;
  --radius: 0.6rem;
}

/* The frame */
.account { display: flex; align-items: center; gap: 0.5rem; color: inherit; text-decoration: none }
.lobby { max-width: 32rem; padding-top: 10vh }
.lobby .brand {
  display: flex; justify-content: center; align-items: center; gap: 0.5rem;
  font: 600 1.5rem var(--font-heading); text-decoration: none;
}

/* Layout */
.tight { --gap: 0.375rem }
.with-aside { display: grid; grid-template-columns: minmax(0, 1fr) 23rem; gap: 1.25rem; align-items: start }
@media (max-width: 56rem) { .with-aside { grid-template-columns: minmax(0, 1fr) } }
.top { align-items: start }
.actions { justify-content: end; flex-wrap: nowrap }


/* An election */
h1 { overflow-wrap: anywhere }
.election h2, .count h2 { font: 600 1.4rem var(--font-heading) }
.election h2 a { color: inherit; text-decoration: none }
.election h2 a:hover { text-decoration: underline }
.sections { display: flex; gap: 1.5rem; border-bottom: 1px solid var(--border); overflow-x: auto }
.sections a {
  padding-block: 0.6rem; border-bottom: 2px solid transparent;
  font-weight: 500; color: var(--muted-foreground); text-decoration: none;
}
.sections a:hover { color: var(--foreground) }
.sections a[aria-current] { border-color: var(--primary); color: var(--foreground) }

/* A candidate */
.candidates > li { flex-wrap: nowrap; align-items: start }
.lot { flex: none; width: 1.25rem; padding-top: 0.4rem; color: var(--muted-foreground); font-variant-numeric: tabular-nums }
.person { display: flex; align-items: center; gap: 0.625rem; width: 100%; min-width: 0 }
.who { display: grid; flex: 1; min-width: 0; line-height: 1.3; overflow-wrap: anywhere }
.who small { color: var(--muted-foreground) }
/* A list would cut these off at one line, and hide the group or its employers. */
.who small, .employers small { white-space: normal }
.group { font-style: italic; color: var(--primary-text) }
.profile { display: grid; gap: 0.375rem; width: 100%; min-width: 0 }
.statement { margin-inline-start: 2.625rem; color: var(--muted-foreground); white-space: pre-line; overflow-wrap: anywhere }

/* The ballot */
.facts { --gap: 0.25rem 1.5rem; color: var(--muted-foreground) }
.facts > span { display: inline-flex; align-items: center; gap: 0.4rem }
.paper { position: sticky; top: 5rem; scroll-margin-top: 5rem; border-top: 3px solid var(--primary) }
.casting .status { white-space: normal }
/* However long the ranking, the warning and its button stay in view. The bars, less the one on top,
   are a phone's navigation. */
.casting.waiting {
  position: sticky; bottom: calc(var(--look-bars) - 3.25rem); z-index: 1;
  padding-block: 0.75rem; background: var(--card); border-top: 1px solid var(--border);
}
html:has(.casting.waiting):has(.ranked :focus-visible) { scroll-padding-bottom: 12rem }
.reminder { position: sticky; bottom: 4.5rem; width: 100%; box-shadow: 0 2px 12px #0004 }
@media (width > 56rem) { .reminder { display: none } }
@media screen and (width > 56rem) {
  /* The paper stays put as the page scrolls, so a row that's under the warning couldn't be reached. */
  .ranked { max-height: max(8rem, 100dvh - 19rem); overflow-y: auto; margin: -4px; padding: 4px }
}
.place { flex: none; width: 1.5rem; text-align: center; font: 600 1.2rem var(--font-heading); color: var(--primary-text) }
.ranked .avatar { display: none }

/* The council */
.seats {
  display: grid; grid-template-columns: repeat(auto-fit, minmax(9.5rem, 1fr)); gap: 0.75rem;
  margin: 0; padding: 0; list-style: none;
}
main > .seats { margin-bottom: 1.25rem }
.seat {
  display: flex; flex-direction: column; align-items: center; gap: 0.2rem; padding: 1rem;
  text-align: center; overflow-wrap: anywhere;
  background: var(--card); border: 1px solid var(--border); border-top: 3px solid var(--primary); border-radius: var(--radius);
}
.seat.vacant { border: 1px dashed var(--input); background: none; color: var(--muted-foreground) }
.seat .avatar, .seat .chair { width: 3.5rem; height: 3.5rem; margin-block: 0.4rem; font-size: 1.3rem }
.seat .chair { padding: 0.6rem }
.seat strong { font: 600 1.15rem var(--font-heading) }
.seat small { color: var(--muted-foreground) }
.seat-footer { display: grid; justify-items: center; gap: 0.6rem; margin-top: auto; padding-top: 0.4rem; font-size: 0.875rem }
.seat-footer dialog { text-align: start }
.employers > li { align-items: center }
.employers button { vertical-align: middle }
.rename-dialog { overflow-wrap: anywhere }
.links > li { flex-wrap: nowrap; align-items: center; overflow-wrap: anywhere }
.links b, .look-alikes b { font-weight: 600 }
.look-alikes { display: grid; gap: 0.25rem; overflow-wrap: anywhere }
.look-alikes > * { margin: 0 }
.eyebrow { font-size: 0.75rem; font-weight: 600; letter-spacing: 0.06em; text-transform: uppercase; color: var(--muted-foreground) }
.dots { display: flex; flex-wrap: wrap; justify-content: end; gap: 0.25rem; max-width: 8rem }
.dots i { width: 0.8rem; height: 0.8rem; border: 1.5px solid var(--primary); border-radius: 50% }
.dots .held { background: var(--primary) }

/* Changes that are recorded together */
.step-dialog { width: 42rem }
.change { position: relative; display: grid; grid-template-columns: repeat(auto-fit, minmax(14rem, 1fr)); gap: 0.75rem; align-items: start }
.change > legend { font-weight: 600 }
.present-links > ul { max-height: 12rem; overflow-y: auto }
.change > button { position: absolute; inset-inline-end: 0; top: -2rem }
.chosen > small { color: var(--muted-foreground); overflow-wrap: anywhere }

/* The counts */
.counts { display: grid; grid-template-columns: 14rem minmax(0, 1fr); gap: 1.5rem; align-items: start }
.count { min-width: 0 }
.count-list { display: grid; gap: 0.125rem }
.count-list h3 { margin: 0.75rem 0.6rem 0.25rem; font-family: var(--font-sans) }
.count-list h3:first-child { margin-top: 0 }
.count-list a {
  display: flex; align-items: baseline; gap: 0.6rem; padding: 0.45rem 0.6rem;
  border-radius: var(--radius); color: inherit; text-decoration: none;
}
.count-list a small { flex: none; color: var(--muted-foreground) }
.count-list a:hover { background: var(--muted) }
.count-list a[aria-current] { background: color-mix(in srgb, var(--primary) 12%, transparent); font-weight: 600 }
.skipped .badge { white-space: normal }
.story p { margin: 0; max-width: none }
.story { display: grid; gap: 0.25rem; padding: 0.75rem 1rem; background: var(--muted); border-radius: var(--radius) }
.rounds tr:has(.total) { font-weight: 600 }

/* A round's bars */
.bars { display: grid; margin: 0; padding: 0; list-style: none }
.bars li {
  --bar: light-dark(var(--primary), var(--primary-text));
  display: grid; grid-template-columns: 11rem 3.5rem minmax(0, 1fr); align-items: center; gap: 0.75rem;
  min-height: 2.1rem; line-height: 1.2; overflow-wrap: anywhere;
}
.bars .winner { --bar: light-dark(#15803d, #4ade80); font-weight: 600 }
.bars .loser { --bar: light-dark(#c2410c, #fb923c) }
.bars .loser > :first-child { color: var(--bar) }
.bars .spent { --bar: var(--muted-foreground); margin-top: 0.25rem; border-top: 1px solid var(--border) }
.bars .out, .bars .spent { color: var(--muted-foreground) }
.bars .out small { grid-column: span 2 }
.track { position: relative; display: flex; align-items: center; align-self: stretch }
.track i { height: 1.25rem; background: var(--bar); transition: width 300ms; print-color-adjust: exact }
.track .gained { opacity: 0.45 }
.bars li:not(.spent) .track::after, .needed::before { content: ""; border-inline-start: 2px dotted var(--foreground) }
.track::after { position: absolute; inset-block: 0; inset-inline-start: var(--majority) }
.needed::before { margin-inline-end: 0.5rem }
.figure { display: flex; align-items: baseline; gap: 0.3rem; font-variant-numeric: tabular-nums }
.figure strong { min-width: 2ch; text-align: end }
.sums { font-size: 0.875rem; color: var(--muted-foreground) }

@media (prefers-reduced-motion) { .track i { transition: none } }

@media (max-width: 46rem) {
  .counts { grid-template-columns: minmax(0, 1fr) }
  .bars li { grid-template-columns: 6.5rem 3rem minmax(0, 1fr); gap: 0.5rem }
}

/* The record */
.timeline { margin: 0; padding: 0; list-style: none }
.timeline > li {
  position: relative; display: grid; justify-items: start; gap: 0.15rem;
  margin-inline-start: 0.4rem; padding-block-end: 1.25rem; padding-inline-start: 1.25rem;
  border-inline-start: 2px solid var(--border); overflow-wrap: anywhere;
}
.timeline > li:last-child { padding-block-end: 0; border-color: transparent }
.timeline > li::before {
  content: ""; position: absolute; inset-inline-start: calc(-0.4rem - 1px); top: 0;
  width: 0.8rem; height: 0.8rem; border-radius: 50%; background: var(--primary);
}
.timeline strong { margin-top: -0.35rem }
.step { margin: 0; padding-inline-start: 1.25rem; list-style: disc }
.timeline small { color: var(--muted-foreground) }
.timeline bdi { padding-inline: 0.25em; border: 1px solid var(--border); border-radius: 0.25em; background: var(--muted) }
.voters { columns: 9rem; margin: 0; padding: 0; list-style: none; line-height: 1.7; overflow-wrap: anywhere }

/* How the count works */
.steps { display: grid; gap: 1.25rem; max-width: 42rem; margin: 0 }
.steps li::marker { font: 600 1.2rem var(--font-heading); color: var(--primary-text) }
.steps p { color: var(--muted-foreground) }

/* Signing in */
.lobby:has(.welcome) { max-width: 68rem; padding-top: 6vh }
.welcome { display: grid; grid-template-columns: 24rem minmax(0, 1fr); gap: 3rem; align-items: start; margin-top: 2.5rem }
@media (max-width: 56rem) { .welcome { grid-template-columns: minmax(0, 1fr) } }
.sign-in { width: 100%; max-width: 24rem; margin-inline: auto }
.signed-out { visibility: hidden }
.sign-in-again { width: 26rem; border: 0; background: none; box-shadow: none }
.sign-in-again[open] { display: grid; gap: 1rem }
.sign-in-again > .row { order: -1 }
.sign-in-again::backdrop { background: var(--background) }
fieldset[name=code] { display: contents }
