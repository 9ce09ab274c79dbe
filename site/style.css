@import "stet/look";

/* The build works out the page's colors from this one, which is the blue that marks a water line. */
@palette { color: #0b6aa2; gray: cool }

.logo { width: 2rem; height: 1.25rem; fill: var(--primary) }
.logo path { fill: none; stroke: var(--foreground); stroke-width: 2.5; stroke-linecap: round }

.sign-in { width: 100%; max-width: 24rem; margin-inline: auto }
.sign-in button { width: 100% }
.signed-out { visibility: hidden }
.sign-in-again { width: 26rem; border: 0; background: none; box-shadow: none }
.sign-in-again[open] { display: grid; gap: 1rem }
.sign-in-again > .row { order: -1 }
.sign-in-again::backdrop { background: var(--background) }
fieldset[name=code], .optional-field { display: contents }

.back { display: inline-flex; align-items: center; gap: .35rem; text-decoration: none }
.two-lines { display: grid; line-height: 1.3 }
.two-lines small { color: var(--muted-foreground) }

/* A dialog may be drawn inside a table's cell, and mustn't take on its layout. */
dialog { white-space: normal; text-align: start; font-weight: normal }
dialog.roomy { width: 36rem }
form > footer > .start { margin: 0; margin-inline-end: auto; align-self: center }

.choices { display: grid; grid-template-columns: repeat(auto-fit, minmax(min(9.5rem, 45%), 1fr)); gap: .5rem }
.choices label { margin: 0; padding: .55rem .7rem; border: 1px solid var(--border); border-radius: var(--radius) }
.choices label:has(:checked) { border-color: var(--primary); background: color-mix(in oklab, var(--primary) 10%, transparent) }

.line-buttons { display: flex; justify-content: end; gap: .35rem }
.remark-list { display: grid; gap: .2rem; font-size: .875rem }
.remark-list p { display: flex; gap: .4rem; margin: 0; overflow-wrap: anywhere }
.remark-list svg { flex: none; margin-top: .1em }
.lines .two-lines, .remark-list { padding-block: .25rem }
.count { background: var(--primary); color: var(--primary-foreground) }
form [role=combobox] { width: 100% }
.legend { column-gap: 1.25rem }

/* On a phone, a line's or an order's remarks get the whole width of its card. */
@media (width < 40rem) {
  .lines td.remarks { flex-basis: 100%; grid-column: 1 / -1 }
  .lines td.remarks::before, .lines td.remarks:not(:has(p)) { display: none }
  .orders td.remarks { flex-basis: 100%; grid-column: 1 / -1 }
  .orders td.remarks::before { display: none }
  .orders td.remarks button { width: 100%; min-height: 2.75rem }
  .stats.brief { grid-template-columns: none; grid-auto-flow: column; column-gap: .75rem }
}

/* Clear is the blue of water. Unknown is always hatched, so that it never reads as clear. */
:root {
  --clear: light-dark(#0b76b5, #4fb1e8);
  --half: light-dark(#e6a117, #e9b341);
  --lead: light-dark(#c23b2c, #f07567);
  --unknown: light-dark(#98a3ad, #707c88);

  /* The drawing of a pipe uses these. */
  --sky: light-dark(#eef6fb, #12202b);
  --soil: light-dark(#efe6d8, #2b2620);
  --grass: light-dark(#9cc48a, #44683f);
  --water: light-dark(#bfe0f4, #1d4d6b);
  --slate: light-dark(#56616b, #59636d);
  --steel: light-dark(#56616b, #8793a0);
  --concrete: light-dark(#c3c9ce, #7d868e);
}
.is-finished, .is-replaced, .is-lead_free { --tone: var(--clear) }
.is-half_done { --tone: var(--half) }
.is-lead { --tone: var(--lead) }
.is-unknown { --tone: var(--unknown) }
.fill { background: var(--tone); print-color-adjust: exact }
.fill.is-unknown { background: repeating-linear-gradient(-55deg, color-mix(in oklab, var(--tone) 70%, transparent) 0 2px, color-mix(in oklab, var(--tone) 28%, transparent) 2px 6px) }

.half-tag { display: inline-flex; align-items: center; gap: .5rem }
.half-tag .fill { width: 1.9rem; height: .55rem; border-radius: 2px }
.standing { background: color-mix(in oklab, var(--tone) 17%, var(--background)); color: color-mix(in oklab, var(--tone) 55%, var(--foreground)) }

.halves { display: grid; grid-template-columns: repeat(auto-fit, minmax(min(18rem, 100%), 1fr)); gap: 1rem }
.half { align-content: start; justify-content: stretch }

.tiles { display: grid; grid-template-columns: repeat(auto-fit, minmax(9.5rem, 1fr)); gap: .5rem }
.tile { display: grid; align-content: start; gap: .15rem; padding: .75rem; border-radius: var(--radius); color: inherit; text-decoration: none }
.tile:hover { background: var(--muted) }
.tile strong, .figure { font-size: 2.1rem; font-weight: 650; line-height: 1.15; font-variant-numeric: tabular-nums }
.tile small { color: var(--muted-foreground) }
.tile .fill, .legend .fill { width: .85rem; height: .85rem }

.urgent { min-height: 2.25rem }

.panels { display: grid; gap: 1rem }
.panels > .card { align-content: space-between; min-width: 0 }
@media (width >= 60rem) { .panels { grid-template-columns: 2fr 3fr } }
.cases { display: grid; grid-template-columns: 1fr 1fr; gap: 1rem; margin: 0 }
.cases dd { margin: 0 }
.legend, .pace, .cases .muted { font-size: .875rem }

.sheet { height: 9rem; field-sizing: fixed; font-family: var(--font-mono, monospace); font-size: .8125rem }
.problems, .notices { display: block; max-height: 10rem; overflow: auto; overflow-wrap: anywhere }
.notices { max-height: 50dvh }

.pick { display: flex; align-items: center; gap: .75rem }
.picks { display: block; max-height: 11rem; overflow: auto; margin: 0 }
.ordering [role=alert] { display: block; max-height: 8rem; overflow: auto }
.order-history small, .orders td.remarks { white-space: normal; overflow-wrap: anywhere }
