@import "stet/look";
@palette { color: #d9a441; gray: cool }

:root {
  --font-heading: "Iowan Old Style", Palatino, "Palatino Linotype", Georgia, serif;
  --font-size: 14px;
  --night: #07060c;
  --panel: #100e19;
  --line: #2a2638;
  --hot: #ff8552;
  --cold: #7cc7ff;
  --work: #f3c659;
  --keeper: #8fe6a5;
}

body { background: var(--night); }
main { display: grid; grid-template-columns: minmax(0, 1fr) 22rem; height: 100dvh; background: var(--night); }
.hot { color: var(--hot); }
.cold { color: var(--cold); }
.work { color: var(--work); }
.keeper { color: var(--keeper); }

/* The play area, which is everything but the readings at the side */

/* In a large window its four parts are these rows. A small one lays them out anew, further down. */
.play-area { display: grid; grid-template: "toolbar" "banquet" "stage" minmax(0, 1fr) "hint" / minmax(0, 1fr); gap: 0.5rem; min-height: 0; padding: 0.75rem; }
.toolbar-and-stage { display: contents; }
.toolbar { grid-area: toolbar; }
.banquet { grid-area: banquet; }
.stage { grid-area: stage; }
.hint { grid-area: hint; }

.toolbar, .clock { display: flex; flex-wrap: wrap; align-items: center; gap: 0.5rem 0.75rem; }
.toolbar > button, .toolbar > .segmented button { padding-inline: 0.45rem; }
.scenes { display: flex; gap: 0.25rem; }
.clock { margin-inline-start: auto; }
.clock time { font: 1.15rem var(--font-heading); font-variant-numeric: lining-nums tabular-nums; }
.segmented [aria-pressed="true"] { color: var(--work); }

/* The stage is the space for the hall, which has the shape of the view in geometry.stet, and is as large as fits. */
.stage { display: grid; place-items: center; min-height: 0; container-type: size; }
.hall { position: relative; width: min(100cqw, 100cqh * 54 / 38); aspect-ratio: 54 / 38; container-type: inline-size; }
canvas { position: absolute; width: 100%; height: 100%; border-radius: 0.5rem; cursor: crosshair; touch-action: none; }

.hint { margin: 0; text-align: center; color: var(--muted-foreground); }
.label { position: absolute; translate: -50% -50%; white-space: nowrap; pointer-events: none; user-select: none; }
.reading { padding: 0.15em 0.55em; border-radius: 1em; font-size: max(1.7cqw, 10px); font-weight: 600; font-variant-numeric: tabular-nums; background: #07060cb0; }

/* A name stands off from its place, and points back at its door. nameplates.stet allows for its size. */
.name { position: relative; display: block; padding: 0 0.4em; border: 1px solid; border-radius: 0.35em; font-size: max(1.6cqw, min(11px, 2.95cqw)); font-weight: 600; line-height: 1.25; color: var(--keeper); background: #07060ce8; }
.name::after { content: ""; position: absolute; border: 0.3em solid transparent; }
.name.above { translate: 0 -50%; }
.name.below { translate: 0 50%; }
.name.left { translate: -50% 0; }
.name.right { translate: 50% 0; }
.name.above::after { top: 100%; left: calc(50% - 0.3em); border-top: 0.55em solid; }
.name.below::after { bottom: 100%; left: calc(50% - 0.3em); border-bottom: 0.55em solid; }
.name.left::after { left: 100%; top: calc(50% - 0.3em); border-left: 0.55em solid; }
.name.right::after { right: 100%; top: calc(50% - 0.3em); border-right: 0.55em solid; }

.cursor { width: 2cqw; aspect-ratio: 1; border: 2px solid white; border-radius: 50%; box-shadow: 0 0 0 2px var(--night); }
.notice { position: absolute; top: 50%; left: 50%; translate: -50% -50%; padding: 1.25rem 1.75rem; border: 1px solid var(--line); border-radius: 0.75rem; text-align: center; background: #100e19ee; }
.notices { position: absolute; top: 4%; left: 50%; translate: -50% 0; width: max(94%, min(21rem, 94vw)); display: grid; justify-items: center; gap: 0.4rem; pointer-events: none; }
.notices .notice { position: static; translate: none; display: flex; align-items: center; gap: 1rem; padding: 0.6rem 1rem; text-align: start; pointer-events: auto; }
.notices p { margin: 0; font: 1.15rem var(--font-heading); }
.notices small { display: block; font-size: 0.9rem; color: var(--foreground); }
.notices button { flex: none; }

@container (max-width: 32rem) {
  .notices .notice { gap: 0.5rem; padding: 0.4rem 0.6rem; }
  .notices p { font-size: 1rem; text-wrap: balance; }
  .notices small { font-size: 0.8rem; }
}

/* The banquet */

.banquet { display: flex; flex-wrap: wrap; align-items: center; justify-content: space-between; gap: 0.25rem 1.5rem; padding: 0.4rem 0.9rem; border: 1px solid var(--line); border-radius: 0.5rem; line-height: 1.35; background: var(--panel); font-variant-numeric: tabular-nums; }
.banquet header { flex: 1 0 15rem; }
.banquet h2 { margin: 0; font: 500 1.1rem var(--font-heading); }
.banquet ol { flex: 8 1 auto; display: grid; grid-auto-flow: column; justify-content: space-between; gap: 0.1rem 1.25rem; margin: 0; padding: 0; list-style: none; }
.banquet li, .banquet p { margin: 0; }
.banquet small { margin-inline-start: 0.4rem; font-size: 0.85rem; color: var(--muted-foreground); }
.spent, .stars { color: var(--work); }
.lost :is(.stars, p) { color: var(--muted-foreground); }
.lost p { text-decoration: line-through; }
.lost small { color: var(--hot); }

/* The readings */

aside { display: flex; flex-direction: column; gap: 1rem; padding: 1rem 1.25rem; overflow-y: auto; border-inline-start: 1px solid var(--line); background: var(--panel); font-variant-numeric: tabular-nums; }
.title { display: flex; align-items: start; justify-content: space-between; }
aside h1 { margin-bottom: 0.35rem; font-size: 1.7rem; font-weight: 500; color: var(--work); }
aside h2 { font-family: var(--font-heading); display: flex; align-items: baseline; justify-content: space-between; margin-bottom: 0.4rem; font-size: 1.1rem; font-weight: 500; }
aside h2 small { font: 0.85rem var(--font-sans); }
aside p, dt { color: var(--muted-foreground); }

.figures { display: grid; grid-template-columns: repeat(3, 1fr); }
.figures dd { margin: 0; font-size: 1.7rem; font-weight: 600; line-height: 1.2; }
.best-time { margin: 0.25rem 0 0; font-size: 0.85rem; }
.gauge { display: flex; justify-content: space-between; height: 0.6rem; overflow: hidden; border-radius: 0.3rem; background: var(--line); }
.gauge div { background: currentColor; }
.books { padding-top: 0.5rem; margin-top: -1rem; border-top: 1px solid var(--line); font-size: 0.75rem; }
.books p { margin: 0; }

/* The demons */

/* Only the list scrolls, unless the window is too short for that. Its bar goes in the margin. */
.roster { flex: 1; display: flex; flex-direction: column; min-height: 10rem; }
.roster ul { display: grid; gap: 0.5rem; margin: 0 -1.25rem; padding: 0 0.5rem 0.25rem 1.25rem; overflow-y: auto; scrollbar-gutter: stable; scrollbar-width: thin; list-style: none; }
.roster li { display: grid; grid-template-columns: minmax(5.2rem, max-content) minmax(0, 1fr) auto auto; align-items: center; gap: 0.2rem 0.3rem; margin: 0; padding-top: 0.4rem; border-top: 1px solid var(--line); }
.roster b { font-weight: 500; color: var(--keeper); }
.roster select, .roster button { height: 1.7rem; min-height: 0; padding-block: 0; font-size: 0.85rem; }
.roster [aria-pressed="true"] { color: var(--work); background: #f3c65922; }
.roster .wipe { grid-area: span 2 / span 2; }
.account { grid-column: span 2; margin: 0; font-size: 0.8rem; line-height: 1.2; }
.duty { display: flex; align-items: center; gap: 0.25rem; font-size: 0.85rem; color: var(--muted-foreground); }
.timetable { grid-column: span 3; display: flex; align-items: center; gap: 0.2rem; }
.timetable select { width: auto; min-width: 0; padding-inline: 0.4rem 1.3rem; background-position: right 0.62rem center, right 0.3rem center; }
.asleep b, .bolted b, .walled_off b { color: var(--muted-foreground); }
.bolted .duty { font-weight: 600; color: var(--foreground); }
.walled_off .duty { white-space: nowrap; color: var(--hot); }
.full .wipe { color: var(--night); background: var(--work); }
.tape { grid-column: span 2; display: grid; grid-template-columns: repeat(24, 1fr); gap: 2px; }
.tape i { aspect-ratio: 1; border-radius: 1px; background: var(--line); }
.tape .hot, .tape .cold { background: currentColor; }
.tape .refused { opacity: 0.5; }
.toasts { --toasts-inset: auto auto 2rem 2rem; }

/* The help */

.help { width: min(48rem, 94vw); max-width: none; background: var(--panel); }
.help h2 { font: 1.5rem var(--font-heading); outline: none; }
.help p { margin: 0 0 0.75rem; color: var(--foreground); }
.help .shortcuts { display: grid; grid-template-columns: repeat(auto-fit, minmax(min(12rem, 40%), 1fr)); column-gap: 2rem; }

/* In a small window the toolbar and the whole hall come first, and the banquet is a scroll away. */
@media (max-height: 36rem), (orientation: portrait), (max-width: 50rem) {
  .play-area { display: flex; flex-direction: column; }
  .toolbar-and-stage { flex: none; display: flex; flex-direction: column; gap: inherit; max-height: calc(100svh - 1rem); }

  /* A finger on the hall can't scroll, so a strip of 44 pixels, or 2.75rem, has to be left above or below it.
     At worst the hall is in the middle of the window, so it leaves room for two strips, with some to spare. */
  .stage { --strip: 2.75rem; --spare: 3rem; width: 100%; aspect-ratio: 54 / 38; max-height: calc(100svh - 2 * var(--strip) - var(--spare)); }
}

@media (max-height: 36rem) {
  .play-area { overflow-y: auto; }
}

@media (orientation: portrait), (max-width: 50rem) {
  main { display: block; height: auto; }
  .play-area { padding: 0.5rem; }
  .toolbar, .clock { column-gap: 0.35rem; }
  .toolbar > .segmented { width: 100%; }
  .toolbar > .segmented button { flex: 1; padding-inline: 0.25rem; }
  .clock time { font-size: 0.9rem; }
  aside { border: 0; }
  .roster ul { margin: 0; padding-inline: 0; overflow: visible; }
  .banquet header { display: flex; flex-wrap: wrap; align-items: baseline; justify-content: space-between; column-gap: 1rem; }
  .banquet ol { grid-auto-flow: row; justify-content: stretch; width: 100%; }
  .banquet li { display: flex; align-items: baseline; }
  .banquet .stars { flex: 0 0 2.9rem; }
  .banquet small { order: 1; margin-inline-start: auto; white-space: nowrap; }
}

/* The five tools have room only for their words. */
@media (max-width: 24rem) {
  .toolbar > .segmented svg { display: none; }
}
