@import "stet/look";

/* Hi-vis orange on warm stone. The build works out the page's colors from this one. */
@palette { color: #c2570c; gray: warm }

:root {
  --radius: .5rem;
  --slate: #2b2926;
  --asked: light-dark(#d9d3ca, #57524b);
  --secured: #e07b1f;
}

.account { display: flex; align-items: center; gap: .5rem; color: inherit; text-decoration: none }

/* An auction's screen has what to do next on one side, and the figures on the other. */
.workspace { display: grid; grid-template-columns: 23rem minmax(0, 1fr); gap: 1.25rem; align-items: start }
@media (width < 60rem) { .workspace { grid-template-columns: minmax(0, 1fr) } }
/* The tick box makes a buyer's board taller, so it takes more room to keep all of it in view. */
@media (height < 57rem) { .workspace .card.board:has(.remainder-box) { position: static } }
.results { --gap: 1.25rem }
.results .stats { display: flex; flex-wrap: wrap }
.results .stats > div { flex: 1 0 8rem; min-width: max-content }
.results .stats dd { font-size: clamp(1.25rem, 2vw, 1.6rem) }
.row > h2 { margin: 0 }
/* The gaps are small, so that the warnings above the Answer button don't push it down. */
.answer-form { gap: .75rem }
.outlook { margin: 0 }
.big { width: 100%; height: 2.75rem; justify-content: center }
.lots table { width: 100%; min-width: 0; table-layout: auto }
.lots :is(th, td, col) { width: auto; min-width: 0 }
@media (width < 30rem) { .lots :is(th, td) { padding-inline: .2rem; font-size: .8125rem } }
.buyer { display: block; max-width: 18rem; white-space: normal; overflow-wrap: anywhere }
/* Two applicants may differ only at the end of an address, which the look would cut off. */
.applicants small { white-space: normal; overflow-wrap: anywhere }
.applicants li > div { flex-basis: 12rem }
.quantity { height: 3rem; font-size: 1.5rem; font-weight: 650 }
@media (any-pointer: coarse) { .tons-slider { display: none } }
.notice { align-items: start; justify-items: start; border-inline-start: 4px solid var(--primary) }
.description { max-width: 44rem; white-space: pre-line; overflow-wrap: anywhere }
h1 { overflow-wrap: anywhere }

/* Forms */
.short-form { max-width: 26rem }
.long-form { max-width: 44rem }
.pair { display: grid; grid-template-columns: repeat(auto-fit, minmax(11rem, 1fr)); gap: 1rem }
.hint { display: block; margin-block-start: .35rem; color: var(--muted-foreground) }

/* Signing in */
.sign-in { width: min(24rem, 100% - 2rem); margin-inline: auto }
.signed-out { visibility: hidden }
.sign-in-again { width: 26rem; border: 0; background: none; box-shadow: none }
.sign-in-again[open] { display: grid; gap: 1rem }
.sign-in-again > .row { order: -1 }
.sign-in-again::backdrop { background: var(--background) }
fieldset[name=code] { display: contents }
