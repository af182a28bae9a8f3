/* The drawings of a day. Blocks are placed along a track by inline percentages. */
:root {
  --covered: light-dark(#a5d9c3, #26614f);
  --missing: light-dark(#cf3535, #d94a4a);
  --merged: light-dark(#4356d6, #a5b4fc);
  --lent: light-dark(#d9690f, #fb9a4b);
  --label-width: 8.5rem;
}

.chart { overflow: clip; border: 1px solid var(--border); border-radius: var(--radius); background: var(--card); print-color-adjust: exact }
.chart-row { display: grid; grid-template-columns: var(--label-width) 1fr; border-top: 1px solid var(--border); break-inside: avoid }
.chart-label { display: grid; align-content: start; justify-items: start; padding: 0.6rem 0.75rem }
.chart-label h3 { margin: 0; font-size: 1rem; overflow-wrap: anywhere }
.chart-label button { margin-inline-start: -0.5rem; color: var(--primary-text) }

.axis { position: relative; height: 2rem; margin-inline: var(--label-width) 0.75rem }
.axis span { position: absolute; bottom: 0; padding: 0 0.3rem 0.3rem; border-inline-start: 1px solid var(--border); font-size: 0.75rem; white-space: nowrap; color: var(--muted-foreground) }

.track { position: relative; display: grid; align-content: start; gap: 4px; margin-inline-end: 0.75rem; padding-block: 0.7rem; background-image: linear-gradient(to right, var(--border) 1px, transparent 1px) }
.now { position: absolute; inset-block: 0; border-inline-start: 2px solid var(--primary) }
.gap { background: color-mix(in oklab, var(--missing) 11%, transparent) }
.band { position: relative; font-size: 0.75rem; line-height: 1 }
.block { position: absolute; inset-block: 0; container-type: inline-size; white-space: pre }

.band.children { height: 22px }
.crowd { display: flex; align-items: center; justify-content: center; overflow: hidden; border-radius: 5px; border-bottom: 3px solid var(--age); background: color-mix(in oklab, var(--age) 20%, var(--card)); outline: 1px solid var(--card) }
.crowd.overfull { outline: 2px solid var(--missing); outline-offset: -2px; color: var(--missing) }
@container (width < 4.2rem) { .if-roomy { display: none } }

.steps { display: flex; flex-direction: column; justify-content: end }
.steps > * { display: flex; align-items: center; justify-content: center; overflow: hidden; white-space: nowrap }
.steps > .missing { min-height: 14px }
.covered { background: var(--covered); color: light-dark(#0b3d2e, #d5f5e8) }
.covered > span { white-space: pre }
.spare { border: 1px dashed var(--primary); background: color-mix(in oklab, var(--covered) 25%, var(--card)); color: var(--muted-foreground) }
.missing { min-width: 3px; color: white; font-weight: 700; background: repeating-linear-gradient(135deg, transparent 0 4px, rgb(0 0 0 / 0.14) 4px 8px), var(--missing) }

.hosting, .moved-out { border-inline: 1px dashed var(--merged); background: color-mix(in oklab, var(--merged) 12%, transparent) }
.moved-out { display: grid; align-content: start; justify-items: center; gap: 0.15rem; padding-top: 0.8rem; overflow: hidden; font-size: 0.75rem; color: var(--merged) }
.merged { background: color-mix(in oklab, var(--merged) 35%, transparent) }

.legend { display: grid; gap: 0.3rem; font-size: 0.8rem; color: var(--muted-foreground); print-color-adjust: exact }
.legend p { display: flex; flex-wrap: wrap; gap: 0.2rem 1rem; max-width: none; margin: 0 }
.legend b { min-width: calc(var(--label-width) - 1rem); font-weight: 600 }
.key { display: inline-block; width: 1.1em; height: 0.8em; margin-inline-end: 0.4em; border-radius: 2px }

.band.lane { height: 24px }
.shift { overflow: hidden; outline: 1px solid color-mix(in oklab, var(--foreground) 18%, var(--card)); outline-offset: -1px; border-radius: 6px; background: var(--muted) }
.shift > :last-child { position: absolute; inset: 0; display: block; width: 100%; min-height: 0; padding: 0 0.4rem; overflow: hidden; border-radius: 5px; font-size: inherit; line-height: 24px; text-align: start; text-overflow: ellipsis; white-space: pre; outline-offset: -2px }
.shift > button:hover { background: color-mix(in oklab, var(--primary) 14%, transparent) }
.shift b { font-weight: 600 }
.shift span { color: var(--muted-foreground) }
.pause { background: repeating-linear-gradient(135deg, var(--card) 0 3px, color-mix(in oklab, var(--foreground) 25%, var(--card)) 3px 5px) }
.away { border-block: 2px dashed var(--lent); background: color-mix(in oklab, var(--lent) 14%, var(--card)) }
.borrowed { outline-color: var(--lent); background: color-mix(in oklab, var(--lent) 30%, var(--card)) }
@container (width < 11rem) { .if-wide { display: none } }
@container (width < 5.5rem) {
  .rest-of-name { display: none }
  .shift > :last-child { padding-inline: 0.25rem 0 }
}

/* These have no space for an ellipsis, so they show an initial, or nothing if that wouldn't fit. */
@container (width < 1.8rem) {
  .shift.block > :last-child { padding: 0; text-align: center }
  .shift > * > b { display: inline-block; vertical-align: top; font-size: 0 }
}

@container (0.8rem <= width < 1.8rem) { .shift > * > b::first-letter { font-size: 0.75rem } }

.by-adult { --label-width: 12rem }
.by-adult .chart-label { grid-template-columns: 1fr auto auto; align-items: center; padding-block: 0.3rem }
.by-adult .chart-label h3 { grid-area: 1 / 1 / 2 / 3; font-size: 0.9rem }
.by-adult .chart-label small { grid-area: 2 / 1; white-space: nowrap }
.by-adult .chart-label .icon { grid-area: 1 / 3 }
.by-adult .chart-label .hand-over { grid-area: 2 / 2 / 3 / 4; margin-inline: 0 -0.25rem; padding-inline: 0.5rem }

/* Two lines of buttons would make every row taller, which only a finger needs. */
@media (width >= 44rem) and (not (pointer: coarse)) {
  .by-adult .chart-label:has(button) { padding-block: 0.1rem }
  .by-adult .chart-label button { min-height: 24px; height: 24px }
}

/* On a phone each name goes above its track, so that the whole day still fits across. */
@media (width < 44rem) {
  .chart, .legend { --label-width: 0.5rem }
  .chart-row { display: block }
  .chart-label, .by-adult .chart-label { display: flex; align-items: center; gap: 0.5rem; padding: 0.4rem 0.25rem 0 0.5rem }
  .chart-label small { margin-inline-end: auto; white-space: nowrap }

  /* The hours go under the name, which leaves it its width beside two buttons that fit a thumb. */
  .by-adult .chart-label:has(button) { display: grid; gap: 0 }
  .by-adult .chart-label h3 { grid-area: 1 / 1 }
  .by-adult .chart-label .hand-over { grid-area: 1 / 2 / 3; min-height: 44px; margin: 0 }
  .by-adult .chart-label .icon { grid-area: 1 / 3 / 3; min-height: 44px; margin: 0 }
  .track { margin-inline-start: var(--label-width); padding-top: 0.3rem }
  .axis span:nth-child(even) { display: none }
  .legend b { width: 100% }
  .if-wide { display: none }
  .shift > :last-child { padding-inline: 0.15rem }
}

.week { display: grid; grid-template-columns: repeat(auto-fill, minmax(min(22rem, 100%), 1fr)); gap: 1rem; align-items: start; print-color-adjust: exact }
.day-card { display: grid; gap: 0.45rem; padding: 1rem 1.1rem; color: inherit; text-decoration: none }
.day-card > * { margin: 0 }
.day-card h2 { margin: 0 auto 0 0 }
.day-card .row { --gap: 0.35rem }
.day-card .row:not(:last-child) { margin-bottom: 0.35rem }
.day-card:hover, .day-card[aria-current] { border-color: var(--primary) }
.day-card.unplanned { border-style: dashed; background: none; color: var(--muted-foreground) }
.strip { display: grid; grid-template-columns: 5.5rem 1fr; gap: 0.5rem; align-items: center }
.strip small { overflow: hidden; text-overflow: ellipsis; white-space: nowrap }
.strip .band { height: 16px; overflow: hidden; border-radius: 4px; background: var(--muted) }
