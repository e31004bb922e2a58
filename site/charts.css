.chart { padding: 1.5rem 1rem 1.5rem 2rem }
.plot { position: relative; height: 7.5rem; color: var(--muted-foreground); font-size: 0.75rem; font-variant-numeric: tabular-nums }
.plot.tall { height: clamp(11rem, 40vw, 17rem); cursor: crosshair; touch-action: pan-y }
.plot svg { position: absolute; inset: 0; width: 100%; height: 100%; overflow: visible }
.plot path { vector-effect: non-scaling-stroke; stroke-linejoin: round }
.plot .layer { stroke: var(--card); stroke-width: 0.6 }
.plot .area { fill-opacity: 0.85 }
.plot .most { fill: var(--muted-foreground); fill-opacity: 0.12; stroke: var(--muted-foreground); stroke-width: 1.25 }
.plot > div, .plot > span { position: absolute; pointer-events: none }
.grid-line { inset-inline: 0; border-top: 1px solid var(--border) }
.grid-line span { position: absolute; right: calc(100% + 0.4rem); translate: 0 -50%; white-space: nowrap }
.hour { position: absolute; top: calc(100% + 0.3rem); translate: -50% 0; white-space: nowrap }

.cursor { inset-block: 0; border-left: 1.5px solid var(--foreground) }
.cursor span { position: absolute; bottom: 100%; translate: -50% 0; padding: 0.1rem 0.45rem; border-radius: 1rem; background: var(--foreground); color: var(--background); white-space: nowrap }
.scrubber { width: calc(100% - 2rem); margin-left: 1.5rem }

.supply { inset-inline: 0; border-top: 1.5px solid var(--foreground); color: var(--foreground) }
.supply.agreed { border-top-style: dashed }
.supply span { position: absolute; bottom: 1px; left: 0; padding: 0 0.2rem; border-radius: 3px; background: color-mix(in srgb, var(--card) 80%, transparent); line-height: 1.2 }
.supply.agreed span { right: 0; left: auto }
.peak { translate: -50% -2px; padding: 0 0.2rem; background: var(--card); color: var(--foreground); font-weight: 700; line-height: 1.2 }

/* A large chart, with the figures for the chosen minute beside it. */
.with-readout { display: flex; flex-wrap: wrap; gap: 1rem 1.5rem }
.with-readout > :first-child { flex: 4 1 26rem; min-width: 0 }
.readout { flex: 1 1 13rem }
.readout h3 { margin-bottom: 0.5rem; font-size: 1.4rem }
.readout dl { display: block; margin: 0 }
.readout dl > div { display: flex; align-items: center; justify-content: space-between; gap: 0.5rem; padding: 0.3rem 0; border-top: 1px solid var(--border) }
.readout dt { color: inherit; overflow-wrap: anywhere }
.swatch { display: inline-block; width: 0.8rem; height: 0.8rem; margin-right: 0.5rem; border-radius: 3px; vertical-align: -1px }
.swatch.most { border: 1.25px solid var(--muted-foreground); background: color-mix(in srgb, var(--muted-foreground) 12%, transparent) }
.readout dd { margin: 0; font-weight: 600; font-variant-numeric: tabular-nums }

.chart-cards { display: grid; grid-template-columns: repeat(auto-fill, minmax(min(21rem, 100%), 1fr)); gap: 1rem; padding: 0; list-style: none }
.chart-card { position: relative; display: flex; flex-direction: column; gap: 0.25rem; margin: 0; break-inside: avoid }
.chart-card > :is(header, footer) { display: flex; flex-wrap: wrap; align-items: center; justify-content: space-between; gap: 0 1rem }
.chart-card h3 { font-size: 1.25rem }
.need { color: var(--muted-foreground) }
.need strong { color: var(--foreground); font: 500 1.5rem var(--font-heading) }

.meal { display: block; width: 100%; min-width: 8rem; height: 0.9rem }
.meal .seated { fill: var(--border) }
.taken { margin-left: 0.4rem; vertical-align: middle }
.key .swatch { margin: 0 }
