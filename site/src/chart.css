.chart { margin: 0 }
figcaption { margin-top: .75rem }
.legend { display: grid; gap: .25rem; font-size: .8125rem }
.legend p { margin: 0; --gap: .25rem .875rem }

.line {
  display: grid;
  grid-template: "name plot numbers" / minmax(0, 3fr) minmax(0, 6.5fr) minmax(0, 3fr);
  align-items: center;
  column-gap: 1.25rem;
  overflow-wrap: anywhere;
  break-inside: avoid;
}
.result, .mean { min-height: 2.75rem }
.result:hover { background: var(--muted) }
.mean { --status-color: var(--foreground) }
.group h2 {
  padding-block: 1rem .25rem;
  font: 600 .75rem/1rem var(--font-sans);
  letter-spacing: .06em;
  text-transform: uppercase;
  color: var(--muted-foreground);
}

.name {
  display: flex;
  flex-wrap: wrap;
  align-items: center;
  justify-content: space-between;
  gap: .125rem .75rem;
  padding-block: .25rem;
}
.name a { color: inherit; font-weight: 500; text-decoration: none }
.name a:hover { text-decoration: underline }
.uses { flex-basis: 100%; line-height: 1rem; color: var(--muted-foreground) }
.marks { display: flex; flex-wrap: wrap; gap: .125rem }
.numbers {
  grid-area: numbers;
  display: grid;
  padding-block: .25rem;
  line-height: 1.125rem;
  font-variant-numeric: tabular-nums;
}
.reason { color: var(--muted-foreground) }
.objection {
  display: -webkit-box;
  -webkit-box-orient: vertical;
  -webkit-line-clamp: 2;
  overflow: hidden;
  color: var(--muted-foreground);
}
.is-red .reason { color: var(--destructive) }

.plot { grid-area: plot; position: relative; align-self: stretch }
.plot > svg { position: absolute; width: 100%; height: 100% }
svg { overflow: visible }
.band, .center, .rule { shape-rendering: crispEdges }
.band { fill: color-mix(in oklab, var(--chart-1) 15%, var(--background)) }
.center { stroke: color-mix(in oklab, var(--chart-1) 55%, var(--background)) }
.rule { stroke: var(--border) }

.bar, .cap, .arrow, circle { stroke: var(--status-color); stroke-width: 1.75 }
.arrow, circle { fill: var(--background) }
.is-averaged .arrow, .is-averaged circle, .mean circle { fill: var(--status-color) }
.is-ungraded .bar { stroke-dasharray: 4 3 }
.leftward { scale: -1 1 }

.ticks .plot { height: 2rem; border-top: 1px solid var(--input) }
.ticks.top .plot { border-top: 0; border-bottom: 1px solid var(--input) }
text { fill: var(--muted-foreground); font-size: .8125rem; text-anchor: middle }

@media screen and (width < 48rem) {
  .line { grid-template: "name numbers" "plot plot" 1.5rem / minmax(0, 1fr) minmax(0, 1fr) }
  .name { justify-content: start }
  .numbers { text-align: end }
  .result { padding-block: .25rem .5rem; border-top: 1px solid var(--border) }
  .ticks .numbers { padding: 0 }
  .group, .ticks { display: block }
  .ticks.top { display: flex; flex-direction: column-reverse; align-items: stretch }
  .group .plot { display: none }
}
