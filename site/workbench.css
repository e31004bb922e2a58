.scoreboard { position: sticky; top: 0; z-index: 2; display: flex; align-items: center; justify-content: space-between; gap: 1rem; padding-block: 0.6rem; border-bottom: 1px solid var(--border); background: var(--background) }
/* On a phone it has to stop below the app's own bar. */
.shell .scoreboard { top: min(var(--look-bars), 3.2rem) }
.scoreboard .row { flex: none; --gap: 0.25rem }
.scoreboard .figures { column-gap: clamp(1rem, 4vw, 3rem) }
.scoreboard dd { font-size: clamp(1.4rem, 3vw, 2.1rem); line-height: 1.15 }
.before { color: var(--muted-foreground) }
.better { color: var(--success); font-weight: 600 }
.worse { color: var(--destructive); font-weight: 600 }

.workbench { display: grid; grid-template-columns: repeat(auto-fit, minmax(min(24rem, 100%), 1fr)); align-items: start; gap: 1rem }
.workbench > * { min-width: 0 }
.workbench .card { display: grid; gap: 0.5rem }
.workbench .trying { gap: 0.25rem; padding-block: 0.75rem; border-color: var(--ring) }
.trying h2 { font-size: 1.15rem }
.outcome { scroll-margin-top: 8rem }
.trying > button { justify-self: start }
.alone { display: grid; gap: 0.15rem; margin-bottom: 0.35rem; padding: 0.5rem 0.75rem; border-radius: 6px; background: var(--plinth) }
.alone p { margin: 0 }
.alone .figures dd { font-size: 1.15rem }
.alone small { color: var(--muted-foreground) }

/* The outcome stays in sight while the controls beside it are scrolled. */
@media (min-width: 70rem) {
  .outcome { position: sticky; top: 6rem; max-height: calc(100dvh - 7rem); overflow-y: auto }

  /* With room kept for four ideas, the controls below don't move as the ideas change. */
  .ideas:has(li) { min-height: 12rem }
}

.levers, .comparisons { margin: 0; padding: 0; list-style: none }
.levers li { display: flex; align-items: center; gap: 0.5rem; min-height: 2.4rem; margin: 0 -0.5rem; padding: 0.1rem 0.5rem; border-radius: 6px }
.levers .changed { background: var(--selected) }
.lever-name { flex: 1 1 7rem; min-width: 0 }
.lever-name small { color: var(--muted-foreground) }
.levers .pot { width: 2rem }
.levers select { flex: none; width: min(11rem, 45%) }
.levers input { flex: 1 }
.levers .meal { flex: 2 1 6rem; width: 0; min-width: 0 }
.levers output { font-variant-numeric: tabular-nums; white-space: nowrap }
.ideas li { gap: 0.75rem; padding-block: 0.3rem }
.ideas svg { flex: none; color: var(--primary-text) }
.ideas .lever-name small { display: block; color: var(--success) }
.ideas .lever-name .trade-off { color: var(--muted-foreground) }
.stepper { display: flex; flex: none; align-items: center }

.comparisons li { display: grid; grid-template-columns: minmax(0, 13rem) minmax(6rem, 1fr); align-items: center; gap: 0.75rem; margin: 0; padding-block: 0.5rem; border-top: 1px solid var(--border) }
.comparisons p { margin: 0 }
.comparisons .piece-label { font-weight: 600 }
.spark { width: 100%; height: 3.75rem }
.spark path { vector-effect: non-scaling-stroke }
.spark .area { fill-opacity: 0.85 }
.spark .saved { fill: none; stroke: var(--muted-foreground); stroke-dasharray: 1.5 2 }
.spark .existing { stroke: var(--foreground) }

.suggestions { display: grid; gap: 0.5rem; padding: 0; list-style: none }
.suggestion { display: flex; flex-wrap: wrap; align-items: center; gap: 0.5rem 1.25rem; margin: 0; padding-block: 0.75rem }
.suggestion.for-me { border-color: var(--ring) }
.suggestion .wording { display: grid; flex: 1 1 12rem }
.suggestion small { color: var(--muted-foreground) }
.inline-form.suggest > button { margin-top: 0 }
