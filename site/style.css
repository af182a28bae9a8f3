@import "stet/look";
@import "./chart.css";

@palette { color: #1f7a6d; gray: warm }

:root {
  --radius: 0.75rem;
  --font-heading: ui-rounded, "Nunito", var(--font-sans);
}

.person { display: inline-flex; align-items: center; gap: 0.6rem }
.me { display: flex; align-items: center; gap: 0.5rem; color: inherit; text-decoration: none }

.sign-in { width: 100%; max-width: 24rem; margin: 8vh auto 0 }
.sign-in .brand { display: flex; align-items: center; gap: 0.5rem; font-weight: 600; color: var(--primary-text) }
.signed-out { visibility: hidden }
.sign-in-again { width: 26rem; border: 0; background: none; box-shadow: none }
.sign-in-again[open] { display: grid; gap: 1rem }
.sign-in-again > .row { order: -1 }
.sign-in-again::backdrop { background: var(--background) }

.field-grid { display: grid; grid-template-columns: repeat(auto-fit, minmax(8rem, 1fr)); gap: 1rem }

/* Each age group has one color wherever it's drawn. Red and green are kept for staffing. */
.age-infants { --age: light-dark(#8b5cf6, #a78bfa) }
.age-toddlers { --age: light-dark(#2f7fe0, #60a5fa) }
.age-twos { --age: light-dark(#0ea5b7, #22d3ee) }
.age-preschool { --age: light-dark(#d99a06, #fbbf24) }
.age-school_age { --age: light-dark(#78716c, #a8a29e) }
.swatch { display: inline-block; width: 0.7em; height: 0.7em; margin-inline-end: 0.4em; border-radius: 50%; background: var(--age) }

/* A day needs the whole window, so every screen's bar and body line up with that. */
.shell > header, .unsaved, .shell > main:not(.narrow) { max-width: none; padding-inline: max(1rem, 3vw, 50% - 48rem) }
.unsaved:has(button) { padding-block: 0.75rem; border-bottom: 1px solid var(--border); background: var(--muted) }
.unsaved dl { display: flex; flex-wrap: wrap; align-items: baseline; gap: 0 0.5rem }
.flow section { border-top: 0; padding-top: 0 }
.empty > .row { margin-top: 1rem }
h1 .badge { margin-inline-start: 0.75rem; vertical-align: middle }
.pager { --gap: 0.4rem; flex-wrap: nowrap }
.pager input { width: auto }

.wide-dialog { width: 56rem }
.count-row { display: grid; grid-template-columns: repeat(2, 8.2rem) repeat(5, 1fr) auto; gap: 0.5rem; align-items: start }
.count-row label > span { font-size: 0.8rem; white-space: nowrap }
.count-row > button { align-self: end }

@media (width >= 52rem) {
  .count-row + .count-row { margin-top: -0.5rem }
  .count-row + .count-row label > span { display: none }
  .count-row + .count-row > button { align-self: start }
}

@media (width < 52rem) {
  .count-row { grid-template-columns: repeat(6, 1fr); padding-bottom: 1rem; border-bottom: 1px solid var(--border) }
  .count-row > * { grid-column: span 2 }
  .count-row > .time { grid-column: span 3 }
}

.break-row { display: grid; grid-template-columns: 1fr 1fr auto; gap: 1rem; align-items: start }
.break-row > button { align-self: end }

.handed { display: grid; gap: 0.35rem; margin: 0; padding: 0.6rem 0.8rem; border-radius: 0.5rem; background: var(--muted); list-style: none; overflow-wrap: anywhere }
.handed li { display: grid; margin: 0 }
.handed b { font-weight: 600 }

.day { display: grid; grid-template-columns: minmax(0, 1fr) 22rem; gap: 1.75rem; align-items: start }
.problems { --gap: 0.75rem; outline: none }
.problems h2 { margin: 0; line-height: 2.6rem }
.problems .card { display: grid; gap: 0.6rem; padding: 0.85rem 1rem; font-size: 0.9rem; break-inside: avoid }
.problems .card > *, .problems .card :is(h3, p) { margin: 0 }
.problems .card h3 { font-size: 1rem }
.problems .card > header, .merge, .loan { display: flex; align-items: start; justify-content: space-between; gap: 0.75rem }
.problems .card > footer { display: flex; flex-wrap: wrap; gap: 0.25rem; margin: -0.2rem -0.5rem -0.3rem; padding: 0 }
.problems .card > footer button { color: var(--primary-text) }
.merge, .loan { align-items: center; padding: 0.5rem 0.7rem; border-radius: 0.5rem; background: var(--muted) }
:is(.merge, .loan) button { flex: none; border: 1px solid var(--border); background: var(--card) }
:is(.merge, .loan) b { font-weight: 600 }

@media (width >= 40rem) {
  .figures { grid-template-columns: repeat(4, 1fr) }
}

@media (width < 70rem) {
  .day { grid-template-columns: minmax(0, 1fr) }
}

/* The chart is several screens long on a phone, so what needs attention comes first. */
@media screen and (width < 70rem) {
  .day { reading-flow: grid-order }
  .problems { order: -1 }
}

.tools { --gap: 0.75rem }
.copy-offer { align-items: center; justify-content: space-between; display: flex; flex-wrap: wrap; gap: 0.5rem 1rem }
.copy-offer button { border: 1px solid var(--border); background: var(--card) }
.copy-dialog { width: 36rem }
.calendar { display: grid; grid-template-columns: repeat(7, minmax(0, 1fr)); gap: 0.35rem; padding: 0; border: 0 }
.calendar label { display: grid; grid-template-columns: 1fr; justify-items: center; gap: 0.15rem; padding: 0.45rem 0; border: 1px solid var(--border); border-radius: 0.5rem; font-size: 0.8rem; text-align: center }
.calendar label > * { grid-column: 1; margin: 0 }
.calendar label:has(:checked) { border-color: var(--primary); background: color-mix(in oklab, var(--primary) 12%, transparent) }
.calendar label:has(:disabled) { background: var(--muted); color: var(--muted-foreground) }
.calendar .field-error { grid-column: 1 / -1 }

@media (width < 30rem) {
  .calendar label > span { width: min-content }
}

@media print {
  .shell > header, .unsaved, .tools, .chart-label button, .problems button, [role=tablist], .now { display: none }
}
