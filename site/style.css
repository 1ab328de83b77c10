@import "stet/look";

/* The build works out the page's colors from this one. `stet doc PAGE-PARTS.look` has the other settings, and the classes. */
@palette { color: #0b6b43; gray: warm }

:root { --font-size: 15px }
.columns { --column-width: 21rem }

form.card { max-width: 30rem }
.sign-in { width: 100%; max-width: 24rem; margin-inline: auto }
.signed-out { visibility: hidden }
.sign-in-again { width: 26rem; border: 0; background: none; box-shadow: none }
.sign-in-again[open] { display: grid; gap: 1rem }
.sign-in-again > .row { order: -1 }
.sign-in-again::backdrop { background: var(--background) }

/* Each theme's symbol has a color, which whatever is inside it reads as --tint. */
.tint-road { --tint: light-dark(#c2560c, #f59a55) }
.tint-water { --tint: light-dark(#1673b8, #64b5f0) }
.tint-house { --tint: light-dark(#7c4dc4, #b596f0) }
.tint-health { --tint: light-dark(#cc3347, #f58593) }
.tint-school { --tint: light-dark(#0b8080, #4cc9c4) }
.tint-light { --tint: light-dark(#997000, #e8c547) }
.tint-bus { --tint: light-dark(#3d4fa8, #94a3f5) }
.tint-park { --tint: light-dark(#43821f, #8ccf62) }
.tint-culture { --tint: light-dark(#b83a8f, #ee8fce) }
.tint-other { --tint: light-dark(#64707d, #a8b3bf) }

.theme-label { display: inline-flex; align-items: center; gap: .55em; vertical-align: middle }
.symbol {
  display: inline-grid; place-items: center; flex: none; width: 1.9em; height: 1.9em;
  border-radius: .5em; color: var(--tint); background: color-mix(in srgb, var(--tint) 14%, transparent);
}

/* The coordinator's desk */
.fields > button { align-self: end }
.fields > div { flex: 0 1 16rem }
.symbols { display: grid; grid-template-columns: repeat(5, auto); gap: .75rem }
.symbols label { display: flex; align-items: center; gap: .35rem }
.cuts { display: grid; grid-template-columns: repeat(3, minmax(0, 1fr)); gap: .75rem }
.cuts > .field-error { grid-column: 1 / -1 }
.scales dialog small { white-space: normal }
dialog.upload { width: 46rem; overflow-wrap: anywhere }
dialog.upload[open] { display: grid; grid-template-columns: minmax(0, 1fr); gap: 1rem }
dialog.upload > * { margin-block: 0 }

/* A higher grade is darker, so that the table reads as a map of need. */
.grade {
  display: inline-grid; place-items: center; width: 2.25rem; height: 1.6rem; border-radius: .4rem;
  font-weight: 600; background: color-mix(in srgb, var(--primary) var(--strength), transparent);
}
.grade-1 { --strength: 7% }
.grade-2 { --strength: 22% }
.grade-3 { --strength: 45% }
.grade-4 { --strength: 100%; color: var(--primary-foreground) }
.grade-0 { --strength: 0%; border: 1px dashed var(--destructive); color: var(--muted-foreground) }
select.grade { appearance: none; width: 2.75rem; padding: 0; text-align: center; cursor: pointer }
select.grade option { background: var(--background); color: var(--foreground) }
.figure { display: flex; align-items: center; gap: .4rem }
.figure input { width: 7rem; min-height: 0; height: 1.8rem; padding-block: 0; text-align: end }
.figure .grade { flex: none }

/* A delegate's ranking */
.priority { display: flex; flex: 1; flex-wrap: wrap; align-items: center; justify-content: space-between; gap: .5rem 1rem }
.priorities .priority { padding-block: .35rem }
.ranking { --column-width: 25rem }
.offers li { display: grid; grid-template-columns: minmax(0, 1fr) auto; row-gap: .3rem }
.offers small { white-space: normal; text-wrap: pretty }
.offers .demand { grid-column: 1 / -1 }
.ranking input { max-width: 10rem }
.ranking > section { padding-top: 0; border: 0 }
.place { vertical-align: middle; display: inline-block; width: 1.5rem; color: var(--muted-foreground) }

/* What residents read */
.banner {
  display: flex; flex-wrap: wrap; align-items: end; justify-content: space-between; gap: 1.5rem 3rem;
  padding: clamp(1.25rem, 4vw, 2.5rem); border-radius: calc(var(--radius) * 2);
  background: linear-gradient(115deg, #08402b, #0b6b43); color: #fff;
}
.banner hgroup { flex: 1 1 18rem; max-width: 32rem }
.banner h1 { color: inherit; font-size: clamp(1.75rem, 5vw, 2.5rem); line-height: 1.15; margin-bottom: .5rem }
.banner p, .banner dt { color: #d3ebdd }
.figures { display: flex; flex-wrap: wrap; align-items: last baseline; gap: 1rem 2.5rem }
.figures dd { margin: 0; font-size: 1.25rem; font-weight: 600; font-variant-numeric: tabular-nums }
.figures > :first-child dd { color: #ffdf6b; font-size: clamp(1.6rem, 5vw, 2.1rem); line-height: 1.2 }
.assembly { margin-top: 2rem }
blockquote { border-inline-start: 3px solid var(--primary); font-style: italic; white-space: pre-line; overflow-wrap: anywhere }
.sum { max-width: 36rem }
.sum .number { align-self: center }
.explainer { --column-width: 15rem; --gap: 1rem; align-items: stretch }
.entrant { display: grid; gap: .6rem }
.entrant legend { font-weight: 600 }
.bar { display: flex; height: .7rem }
.bar > span { border-radius: 3px; background: var(--tint); box-shadow: inset -2px 0 var(--background); print-color-adjust: exact }

@media print {
  .banner { padding: 0; background: none }
  .banner :is(h1, p, dt, dd) { color: #000 !important }
}
