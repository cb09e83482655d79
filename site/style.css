@import "stet/look";
@palette { color: #e8b25c; gray: cool }

:root { --font-heading: "Iowan Old Style", Palatino, Georgia, serif; --font-size: 15px; }
html, body { height: 100%; overflow: hidden; background: #0d0f12; }

main { position: fixed; inset: 0; display: grid; grid-template: 3rem minmax(0, 1fr) / minmax(0, 1fr); background: #0d0f12; }

.top { display: flex; align-items: center; gap: 1.25rem; padding: 0 1.25rem; white-space: nowrap; }
.top h1 { margin: 0 auto 0 0; font-size: 1.35rem; font-weight: 500; color: #f3e3c6; }
/* This button is in the header, whose height is fixed, so that it can appear in the middle of a drag
   without moving the table or covering it. */
.take-down { flex: none; margin-right: auto; }
.top:has(.take-down) h1 { margin: 0; }
.counts { margin: 0; overflow: hidden; text-overflow: ellipsis; font-variant-numeric: tabular-nums; }
.sorted { display: flex; align-items: center; gap: 0.6rem; font-variant-numeric: tabular-nums; }
.sorted span { min-width: 5.6em; text-align: right; }
.sorted svg { width: 7.5rem; height: 1.5rem; overflow: visible; border-bottom: 1px solid var(--border); }
.sorted polyline { fill: none; stroke: #e8b25c; stroke-width: 1.5; stroke-linejoin: round; vector-effect: non-scaling-stroke; }

.tabletop { position: relative; }
.tabletop canvas { position: absolute; inset: 0; width: 100%; height: 100%; touch-action: none; cursor: crosshair; outline-offset: -2px; }
.sight { display: none; position: absolute; width: 1.5rem; height: 1.5rem; translate: -50% -50%; border: 2px solid #fff; border-radius: 50%; box-shadow: 0 0 0 2px #000, inset 0 0 0 2px #000; pointer-events: none; }
main:not(:has(.thought)) canvas:focus-visible + .sight { display: block; }
.caption { position: absolute; inset: auto 1rem 1.75rem; width: fit-content; margin: 0 auto; padding: 0.45rem 1rem; border-radius: 1.1rem; background: #0d0f12e0; text-align: center; pointer-events: none; }

/* The card is under the picture, so that it can't hide the ant. Its size is fixed, since what it says
   changes at each of the ant's steps. */
.thought { display: grid; grid-template: repeat(3, 1.5rem) / minmax(0, 1fr) 5.75rem; align-items: center; column-gap: 0.75rem; width: min(46rem, 100% - 1rem); margin: 0.4rem auto; white-space: nowrap; }
.thought p { grid-column: 1 / -1; margin: 0; text-align: center; }
.thought button { grid-area: 2 / -2; }
.outcome { grid-area: 3 / -2; text-align: center; color: #ffd995; }
.gauge { display: grid; grid-template-columns: 8rem minmax(0, 1fr) 2.5rem; align-items: center; gap: 0.5rem; text-align: right; font-variant-numeric: tabular-nums; }
.gauge progress { width: 100%; }
.no-room { text-align: center; }
@media (min-width: 38rem) {
  .thought { grid-template: repeat(2, 1.5rem) / repeat(2, minmax(0, 1fr)) 5.75rem; }
  .thought p { grid-column: 1 / -2; }
  .gauge, .no-room { grid-row: 2; }
  .outcome { grid-row: 1; }
}

.toolbar { min-height: 3.75rem; display: flex; flex-wrap: wrap; place-content: center; align-items: center; gap: 0.5rem 1.25rem; padding: 0 0.5rem; }
.toolbar .row { --gap: 0.5rem; flex-wrap: nowrap; }
.toolbar .zoomable-buttons { position: static; }
.landscape input { width: 6rem; }
.toolbar .segmented button[aria-pressed="true"] { background: #3d3120; color: #ffd995; }

.help { width: min(40rem, 100% - 2rem); max-width: none; white-space: normal; }
@media (min-width: 48rem) { .help dl { display: grid; grid-template-columns: 1fr 1fr; column-gap: 2rem; } }
.help h2 { outline: none; }

.swatches { display: inline-flex; gap: 1px; }
.swatch { display: inline-block; width: 0.7rem; height: 0.7rem; border-radius: 50%; background-image: radial-gradient(circle at 35% 30%, #fffc, #fff0 40%); }

/* Without their icons, the tools leave room for the whole toolbar in one row. */
@media (72rem < width < 79rem) {
  .toolbar { column-gap: 0.75rem; }
  .toolbar [aria-label="Tool"] svg { display: none; }
}

@media (max-width: 72rem) {
  .toolbar { min-height: 6.5rem; max-width: 44rem; margin-inline: auto; column-gap: 0.75rem; }
  .toolbar > .segmented, .toolbar .zoomable-buttons { order: -1; }
}

@media (max-width: 52rem) {
  .counts { display: none; }
}

@media (max-width: 42rem) {
  .top:has(.take-down) h1 { position: absolute; clip-path: inset(50%); }
}

@media (max-width: 34rem) {
  .toolbar { min-height: 8.5rem; }
  .landscape, .toolbar > .paces { order: 1; }
  .landscape input { width: 5rem; }
  .top { gap: 0.5rem; padding: 0 0.75rem; }
  .top h1 { font-size: 1.1rem; }
  .sorted svg { display: none; }
}
