@import "stet/look";
@import "./charts.css";
@import "./workbench.css";

/* The blue of a Danish glaze, on the warm grays of unglazed stoneware. */
@palette { color: #2f5d73; gray: warm }

:root {
  --font-heading: "Iowan Old Style", "Palatino Linotype", Palatino, Georgia, "Liberation Serif", serif;
  --radius: 10px;
  --plinth: light-dark(#f4efe7, #2a2622);
}

h1 { font-size: 2rem; font-weight: 500 }
h2, h3 { font-family: var(--font-heading); font-weight: 500; letter-spacing: 0 }
h2 { font-size: 1.4rem }
.flow > section { border-top: 0; padding-top: 0 }
h1, h2, h3, p, li, td.wrap { overflow-wrap: anywhere }
.quiet-link { color: inherit; text-decoration: none }
.quiet-link:hover { color: var(--primary-text); text-decoration: underline }

/* Signing in */
.welcome { display: grid; grid-template-columns: repeat(auto-fit, minmax(min(22rem, 100%), 1fr)); align-items: center; gap: 2rem 4rem; max-width: 64rem; min-height: 100dvh; margin-inline: auto; padding: 2rem 1.25rem; align-content: center }
.welcome h1 { font-size: clamp(2.2rem, 5vw, 3.4rem); line-height: 1.05 }
.welcome .lead { color: var(--muted-foreground); font-size: 1.1rem }
.still-life { display: flex; align-items: end; padding: 2rem 1rem 1rem; border-radius: var(--radius); background: var(--plinth) }
.still-life .pot { flex: 1; min-width: 0 }
.sign-in { width: 100%; max-width: 24rem; margin-inline: auto }
.signed-out { visibility: hidden }
.sign-in-again { width: 26rem; border: 0; background: none; box-shadow: none }
.sign-in-again[open] { display: grid; gap: 1rem }
.sign-in-again > .row { order: -1 }
.sign-in-again::backdrop { background: var(--background) }

/* The frame */
.brand { font-family: var(--font-heading); font-size: 1.2rem }
.shell nav .badge { padding-inline: 0.4rem; border-radius: 1rem; background: var(--primary); color: var(--primary-foreground) }
.account { --gap: 0.25rem; flex-wrap: nowrap }
.me { display: flex; flex: 1; align-items: center; gap: 0.5rem; min-width: 0; color: inherit; text-decoration: none; line-height: 1.2 }
.me small { display: block; color: var(--muted-foreground) }

.first-steps { display: grid; grid-template-columns: repeat(auto-fit, minmax(15rem, 1fr)); gap: 1rem; padding: 0; list-style: none }
.first-steps li { display: flex; flex-direction: column; align-items: start; margin: 0 }
.first-steps li > :last-child { margin-top: auto }

/* Forms */
.fields { display: grid; grid-template-columns: repeat(auto-fit, minmax(6rem, 1fr)); gap: 1rem; align-items: start }
.inline-form { display: flex; flex-wrap: wrap; align-items: start; gap: 0.75rem }
.inline-form > div { flex: 1 1 6.5rem }
.inline-form > button { margin-top: 1.65rem }
.fields.counts { grid-template-columns: repeat(auto-fit, minmax(11rem, 1fr)) }
.narrow-card { max-width: 26rem }

/* Pieces */
.pot { width: 3rem; height: auto; flex: none }
.pot .shadow { fill: #000; opacity: 0.1 }
.pot .clay { fill: #b99a7b }
.pot .rim { fill: #fff; opacity: 0.35 }
.pot .well { fill: #000; opacity: 0.12 }
.pot.preview { width: 8rem; margin-inline: auto }
.plinth { position: relative; display: grid; place-items: center; padding: 1rem; border-radius: var(--radius); background: var(--plinth) }
.plinth .pot { width: 9rem }
.plinth .row-buttons { position: absolute; inset: 0.25rem 0.25rem auto auto }
.piece-card .verdict { margin-top: auto }
.piece-summary { display: flex; flex-wrap: wrap; align-items: center; gap: 1rem 1.5rem }
.piece-summary > .plinth { flex: 1 1 10rem }
.piece-summary > .stack { flex: 20 1 18rem; --gap: 0.6rem }
.late-parties { display: flex; flex-wrap: wrap; gap: 0.5rem; padding: 0; list-style: none }
.late-parties li { margin: 0; padding: 0.35rem 0.75rem; border-radius: 6px; background: var(--plinth) }
.worst h3 { font-size: 1.15rem }
.late-parties strong { white-space: nowrap }
.piece-cards { display: grid; grid-template-columns: repeat(auto-fill, minmax(17rem, 1fr)); gap: 1rem; padding: 0; list-style: none }
.piece-card { display: flex; flex-direction: column; gap: 0.75rem; margin: 0 }
.figures { display: flex; flex-wrap: wrap; gap: 0.5rem 1.25rem; margin: 0 }
.figures dt { color: var(--muted-foreground); font-size: 0.8rem }
.figures dd { margin: 0; font-family: var(--font-heading); font-size: 1.5rem; font-variant-numeric: lining-nums }
.on-time { color: var(--muted-foreground); white-space: nowrap }
.piece-label { display: flex; align-items: center; gap: 0.5rem }
.piece-label .pot { width: 2.25rem }
.row-buttons { display: flex; flex: none; justify-content: end }

/* A shelf has one little bowl for each piece. */
.shelf { display: flex; flex-wrap: wrap; gap: 5px 3px }
.slot { display: inline-block; width: 16px; height: 10px; border: 1.5px solid; border-radius: 1px 1px 9px 9px; print-color-adjust: exact }
.slot.existing { background: currentColor }
.slot.agreed { background: color-mix(in srgb, currentColor 25%, transparent) }
.slot.to_agree { border: 1.5px dashed var(--warning-mark) }
.slot.out_of_reach { border-color: var(--destructive); background: repeating-linear-gradient(135deg, var(--destructive) 0 1px, transparent 1px 4px) }
.key { display: flex; flex-wrap: wrap; gap: 0.25rem 1.25rem; padding: 0; list-style: none; color: var(--muted-foreground); font-size: 0.85rem }
.key li { display: flex; align-items: center; gap: 0.4rem; margin: 0 }
.verdict { display: flex; flex-wrap: wrap; gap: 0.25rem }

/* The menu */
.courses { display: grid; gap: 0.5rem; padding: 0; list-style: none; counter-reset: course }
.courses > li { margin: 0; padding: 0.75rem 1rem; border: 1px solid var(--border); border-radius: var(--radius); background: var(--card) }
.course { display: flex; flex: 1; flex-wrap: wrap; align-items: center; gap: 0.5rem 1.25rem; min-width: 0; counter-increment: course }
.course::before { content: counter(course); width: 1.5rem; color: var(--muted-foreground); font: 1.5rem var(--font-heading); text-align: center }
.course hgroup { flex: 1 1 9rem }
.course h2 { font-size: 1.3rem }
.served-on { width: 12rem }
.served-on .verdict { margin: 0.2rem 0 0 2.75rem }
.served-on small { display: block; margin: -0.3rem 0 0 2.75rem; color: var(--muted-foreground) }
.pace { display: flex; gap: 1rem; margin: 0 }
.pace div { width: 3.5rem; white-space: nowrap }
.pace dt { color: var(--muted-foreground); font-size: 0.8rem }
.pace dd { margin: 0 }

/* The commission */
.stats dd:first-of-type { font-family: var(--font-heading); font-size: 2.1rem; font-weight: 500; font-variant-numeric: lining-nums }
/* The columns go by their headings, so that all seven fit a small laptop. */
.commission table { table-layout: auto; min-width: 0 !important }
.commission :is(th, td) { max-width: none }
.commission .piece-label { white-space: normal }
/* A name only breaks inside a word if that would push the figures out of sight. */
.commission .piece-label span { max-width: 14rem; overflow-wrap: break-word }
@media print { .commission .piece-label span { max-width: 6.5rem } }
.margins { display: grid; grid-template-columns: repeat(auto-fill, minmax(min(19rem, 100%), 1fr)); gap: 0 2.5rem }
.margins > div { display: flex; align-items: center; justify-content: space-between; gap: 1rem; padding-block: 0.4rem; border-top: 1px solid var(--border); break-inside: avoid }
.margins dt { color: inherit; overflow-wrap: anywhere }
.margins dd { flex: none; margin: 0; font-weight: 600 }
.wanting dd { color: var(--warning) }
.lacking dd { color: var(--destructive) }
.agreements li, .events li { flex-wrap: wrap; align-items: center }
.agreements .row-buttons { align-items: center; gap: 0.25rem }

@media (max-width: 40rem) {
  .stats:has(> :nth-child(5)) { grid-template-columns: repeat(6, 1fr); column-gap: 1rem }
  .stats:has(> :nth-child(5)) > div { grid-column: span 2 }
  .stats:has(> :nth-child(5)) > :nth-child(-n + 2) { grid-column: span 3 }
  .stats dd:first-of-type { font-size: 1.7rem }
}

@media print {
  .screen-only, .row-buttons, .account { display: none }
}
