@import "stet/look";

@palette { color: #14608a }

:root {
  --font-heading: Charter, "Bitstream Charter", Cambria, Georgia, serif;
  --deep: #0d2b3e;
  --met: light-dark(#1a7f55, #4cc38a);
  --close: light-dark(#d99415, #f0b849);
  --unmet: light-dark(#c4432f, #f2806b);
}

/* A name may be 80 letters with nowhere to break. A table sizes its columns by whole words. */
body { overflow-wrap: anywhere }
table { overflow-wrap: normal }
[role=option], .boats small, .timeline .badge, .badge.repeat { height: auto; white-space: normal; overflow-wrap: anywhere }

/* The frame */
.shell > header, .shell > header nav { background: var(--deep) }
.shell > header nav a { color: #c5d6e2 }
.shell > header nav a:is([aria-current], :hover) { background: #1c4661; color: white }
.account, .account > a { flex-wrap: nowrap; min-width: 0; color: inherit; text-decoration: none }
.account small { display: block }
.doorway { display: grid; gap: 1.5rem; grid-template-columns: minmax(0, 26rem); place-content: center; min-height: 100dvh; padding: 1rem; background: linear-gradient(var(--deep), #14608a) }
.refusal { max-width: 36rem; margin: 12vh auto 0 }
.refusal h1 { font-size: 1.4rem; color: var(--foreground) }
.wordmark { display: flex; gap: .6rem; align-items: center; justify-content: center; font: 600 1.4rem var(--font-heading); color: white }

/* Signing in */
.signed-out { visibility: hidden }
.sign-in-again { width: 26rem; border: 0; background: none; box-shadow: none }
.sign-in-again[open] { display: grid; gap: 1rem }
.sign-in-again > .row { order: -1 }
.sign-in-again::backdrop { background: var(--background) }

/* Forms */
.short-form { max-width: 28rem }
.limits { align-items: start }
.boat-form { max-width: 48rem }
.field-row { display: grid; gap: 1rem; grid-template-columns: repeat(auto-fit, minmax(12rem, 1fr)); align-items: start }
.field-row label[for] { margin-bottom: .375rem }
.field-row input { width: 100% }
.new-owner { --gap: .5rem; padding: .75rem 1rem; border-radius: var(--radius); background: var(--muted) }
.catch-line { display: grid; gap: .75rem; grid-template-columns: 1fr 10rem auto; align-items: center }

/* Areas */
.board { display: grid; gap: 1rem; grid-template-columns: repeat(auto-fit, minmax(min(18.5rem, 100%), 1fr)) }
.board > section { margin: 0; padding: .75rem; border: 0; border-radius: calc(var(--radius) * 2); background: var(--muted) }
.board h2 { margin: .2rem .4rem .75rem }
.card-grid { display: grid; gap: .75rem; grid-template-columns: repeat(auto-fill, minmax(min(19rem, 100%), 1fr)) }
.area-card { display: flex; flex-direction: column; gap: .9rem; padding: 1rem; border-top: 4px solid var(--unmet) }
.area-card :is(p, div) { margin-block: 0 }
.area-card.close { border-top-color: var(--close) }
.area-card.passing { border-top-color: var(--met) }
.area-card.what-if { border: 1.5px dashed var(--input); box-shadow: none }
.area-card > .row { flex-wrap: nowrap; justify-content: space-between }
.area-card :is(h2, h3) { font-size: 1.2rem }
.area-card h3 a { color: inherit; text-decoration-color: var(--border) }
.advice { display: grid; gap: .5rem; padding-top: .8rem; border-top: 1px solid var(--border) }
.names { display: flex; flex-wrap: wrap; gap: .35rem; margin: 0; padding: 0; list-style: none }
.names li { margin: 0; padding: .15rem .65rem; border: 1px solid transparent; border-radius: 1rem; background: var(--muted) }
.names a { font-weight: 550; text-decoration: none }
.names .unnamed { border: 1px dashed var(--input); background: none; color: var(--muted-foreground) }

/* Gauges */
.gauge { display: grid; gap: .5rem }
.reading { display: flex; gap: .45rem; font-weight: 550 }
.reading small { font-weight: 400 }
.reading [role=img] { color: var(--met) }
.reading.unmet [role=img] { color: var(--unmet) }
.crew { display: flex; flex-wrap: wrap; gap: .3rem }
.crew span { display: grid; place-items: center; width: 1.9rem; height: 1.9rem; border: 1.5px dashed var(--input); border-radius: 50%; color: var(--input) }
.crew .aboard { border: 0; background: var(--primary); color: var(--primary-foreground) }
.haul { position: relative; display: flex; height: 1rem }
.haul span { background: color-mix(in oklab, var(--primary) 40%, var(--card)); border-radius: 3px; box-shadow: inset 1.5px 0 var(--card) }
.haul span:first-child { background: var(--primary); box-shadow: none }
.haul.dominated span:first-child { background: var(--unmet) }
.haul i { position: absolute; inset-block: -.3rem; width: 2px; background: var(--foreground) }
.crew, .haul { print-color-adjust: exact }

/* The call list */
.asks { display: grid; gap: .75rem; padding: 0; list-style: none }
.asks > li { display: flex; flex-wrap: wrap; gap: 1rem 1.5rem; align-items: center; margin: 0 }
.asks > li > :is(div, dl) { flex: 1 1 18rem; margin: 0 }
.asks > li > div > small { display: block; margin-top: .25rem }
.asks h2 a { color: inherit; font-size: 1.15rem; text-decoration-color: var(--border) }
.effects { display: grid; gap: .4rem .75rem; grid-template-columns: 8.5rem 1fr; align-items: baseline }
.effects :is(dt, dd) { margin: 0 }
.effects dt { font-weight: 550 }

/* Activity */
.timeline > li { align-items: baseline }
.timeline p { margin: 0 }
.timeline .note { white-space: pre-line }
.timeline .badge { margin: .35rem .35rem 0 0 }

/* Releases */
td.long { white-space: normal; overflow-wrap: anywhere }
.line-status p, .line-repeat > * { margin: .35rem 0 0; max-width: 32rem }
.catching-up { min-height: 1lh }  /* So that the rows don't move under the pointer. */
