/* Its size is fixed, so that nothing moves under a finger when another year is chosen. */
.chronicle {
  --names: 7.25rem;
  display: flex; flex-direction: column; gap: 0.75rem; box-sizing: border-box;
  width: min(69rem, 100vw - 2rem); max-width: none; height: min(42rem, 100dvh - 2rem); max-height: none;
  padding: 1.25rem 1.5rem; overflow: hidden auto;
  border: 1px solid #e0a45840; background: linear-gradient(#2e1c14, #1c1310); color: #f8e8cf;
  font-variant-numeric: lining-nums tabular-nums;
}
.chronicle > * { flex: none; margin: 0; }
header { display: flex; align-items: start; justify-content: space-between; }
h2, h3, p, ul, li { margin: 0; }
h2 { font-size: 1.7rem; font-weight: 400; line-height: 1.1; }
p { color: #d9c09c; }
ul { padding: 0; list-style: none; }

.ordinary { --light: #5cc4a0; --deep: #24705f; }
.failed { --light: #ffb052; --deep: #d4501e; }
.great_flood { --light: #d5f1ff; --deep: #4a90f0; }

.chart { position: relative; flex: 1 0 11rem; }
.rules { position: absolute; inset: 0 0 2.25rem; border-bottom: 1px solid #e0a45866; }
.rules div { position: absolute; inset-inline: var(--names) 0; border-top: 1px solid #e0a45838; }
.rules span, .rules i { position: absolute; right: 100%; box-sizing: border-box; width: var(--names); padding-right: 0.6rem; translate: 0 -55%; color: #e6cfac; font-size: 0.9rem; line-height: 1; text-align: end; }
.rules i { color: #b39c7c; }

/* The overview serves as its scroll bar. */
.years { position: absolute; inset: 0 0 0 var(--names); display: flex; overflow: auto hidden; overscroll-behavior-x: contain; scrollbar-width: none; outline: none; }
.year { position: relative; flex: 1 0 1.6rem; max-width: 4rem; border-radius: 0.5rem; cursor: pointer; scroll-margin-inline: 5rem; user-select: none; }
.year[aria-selected="true"] { background: #e0a45833; }
.years:focus-visible [aria-selected="true"] { box-shadow: inset 0 0 0 1px #e0a458; }
.year small { position: absolute; inset: auto 0 0.4rem; color: #c4ab88; font-size: 0.72rem; line-height: 1.45rem; text-align: center; }
.year:not(.ordinary) small { color: var(--light); font-weight: 700; }
.year[aria-selected="true"] small { border-radius: 0.4rem; background: #e0a458; color: #21140f; }
.plot { position: absolute; inset: 0 0 2.25rem; }
.bar { position: absolute; inset-inline: 22%; min-height: 2px; border-radius: 0.2rem; background: linear-gradient(var(--light), var(--deep)); }
.year:not(.ordinary) .bar { inset-inline: 14%; box-shadow: 0 0 14px var(--deep); }
.dot { position: absolute; left: 50%; width: 5px; height: 5px; translate: -50% 50%; border-radius: 50%; background: #ffe9c2; box-shadow: 0 0 0 1px #21140f99; }

/* The slider lies over its picture, and reaches past it by half of its thumb. */
.overview { position: relative; height: 2.75rem; margin-inline: var(--names) 0.6rem; }
.overview svg { display: block; width: 100%; height: 100%; border-radius: 0.3rem; background: #0004; }
.overview path { fill: var(--deep); }
.overview path:not(.ordinary) { stroke: var(--light); stroke-width: 1.5px; vector-effect: non-scaling-stroke; }
.overview input { appearance: none; position: absolute; inset: 0 -0.6rem; width: calc(100% + 1.2rem); max-width: none; height: 100%; margin: 0; padding: 0; border-radius: 0; background: none; cursor: pointer; touch-action: none; }
.overview input::-webkit-slider-runnable-track { height: 100%; background: none; }
.overview input::-moz-range-track { background: none; }
.overview input::-webkit-slider-thumb { appearance: none; width: 1.2rem; height: 2.75rem; margin: 0; border: 2px solid #e0a458; border-radius: 0.4rem; background: #e0a45840; box-shadow: none; }
.overview input::-moz-range-thumb { box-sizing: border-box; width: 1.2rem; height: 2.75rem; border: 2px solid #e0a458; border-radius: 0.4rem; background: #e0a45840; box-shadow: none; }

/* It isn't needed while all the bars fit. */
.overview.few { display: none; }
@media (min-width: 71rem) { .overview.some { display: none; } }

.chosen { display: grid; grid-template-columns: 14rem 13rem 1fr; align-items: start; gap: 0.6rem 2rem; min-height: 7.5rem; padding-top: 0.5rem; }
.stepper { display: flex; align-items: center; justify-content: space-between; touch-action: manipulation; }
h3 { font-size: 1.7rem; font-weight: 400; white-space: nowrap; }
.facts { display: grid; gap: 0.3rem; }
.facts li { display: flex; align-items: center; gap: 0.5rem; color: var(--light, inherit); }
.facts .quiet { color: #b39c7c; }
.days { display: flex; flex-direction: column; align-items: start; gap: 0.45rem; align-self: stretch; }
.days ul { display: flex; flex-wrap: wrap; gap: 0.4rem; }
.days li button { border: 1px solid #e0a45866; border-radius: 2rem; background: #e0a4581c; color: #ffe9c2; }
.days .primary { margin-top: auto; }

@media (hover: hover) {
  .year[aria-selected="false"]:hover { background: #e0a45818; }
}

/* A small window is given over to it. */
@media (max-width: 860px), (max-height: 520px) {
  .chronicle { --names: 4.6rem; width: 100vw; height: 100dvh; margin: 0; padding: 0.75rem; gap: 0.5rem; border: none; border-radius: 0; }
  .rules span, .rules i { padding-right: 0.35rem; font-size: 0.75rem; }
  .year { flex-basis: 1.9rem; scroll-margin-inline: 7rem; }
  .overview { margin-inline: 0.6rem; }
  .chosen { grid-template: auto auto 1fr / 1fr; min-height: 18.5rem; }
  .days li button { padding-inline: 0.7rem; font-size: 0.95rem; }
  .days .primary { align-self: stretch; }
  .facts { grid-template-columns: 1fr 1fr; min-height: 3rem; font-size: 0.95rem; }
}

/* On its side, a phone has the chosen year beside the chart. */
@media (max-height: 520px) and (min-width: 560px) {
  .chronicle { display: grid; grid-template: auto 1fr auto / minmax(0, 1fr) 15rem; column-gap: 1rem; }
  hgroup { display: flex; flex-wrap: wrap; align-items: baseline; column-gap: 0.75rem; }
  .chosen { grid-area: 1 / 2 / 4; min-height: 0; padding: 0; overflow-y: auto; }
  .facts { grid-template-columns: 1fr; gap: 0; }
}
