@import "stet/look";

@palette { color: #f0a63a; gray: cool }

:root {
  --font-heading: "Iowan Old Style", "Palatino Linotype", Palatino, Georgia, serif;
  --gold: #f6c667;
  --night: #11121d;

  /* The dialogs use these too. */
  --panel: #171826;
  --panel-raised: #222336;
  --panel-divider: #2a2b3d;
  --panel-border: #2f3045;
  --panel-border-strong: #3a3b52;
  --panel-text: #c3c4d4;

  background: var(--night);
}

/* The room takes all of the window that the panel doesn't need. */
.desk { display: grid; grid-template-columns: minmax(0, 1fr) 21rem; height: 100dvh; }
.stage { position: relative; min-height: 0; container-type: size; }
.stage canvas { position: absolute; inset: 0; width: 100%; height: 100%; touch-action: none; }
canvas.can-grab { cursor: grab; }
canvas.grabbing { cursor: grabbing; }

/* A notice floats over the top of the wall, and only its button takes the pointer. */
.notice { position: absolute; inset: 0.4rem 0.5rem auto; display: flex; justify-content: center; pointer-events: none; }
.notice p {
  display: flex;
  align-items: center;
  gap: 0.75rem;
  margin: 0;
  padding: 0.3rem 0.9rem;
  font-size: 0.875rem;
  background: rgb(14 15 25 / 0.88);
  border: 1px solid #4a4538;
  border-radius: 1.1rem;
}
.notice button { flex: none; color: var(--gold); pointer-events: auto; }

/* The panel, from top to bottom. */
aside {
  display: flex;
  flex-direction: column;
  gap: 1.1rem;
  padding: 1.1rem 1.25rem;
  overflow-y: auto;
  background: var(--panel);
  border-inline-start: 1px solid var(--panel-divider);
}
aside > *, aside p { margin: 0; flex: none; }
aside > section { padding-top: 1rem; border-top: 1px solid var(--panel-divider); }
aside > header.row { --gap: 0.2rem; }
aside > header button[aria-pressed] { color: inherit; background: none; }
h1 { font-size: 1.15rem; font-weight: 500; font-style: italic; letter-spacing: 0; color: var(--gold); }
input[type="range"] { width: 100%; }

.level { display: grid; gap: 0.75rem; }
.level hgroup { display: grid; gap: 0; margin: 0; }
.level hgroup p { font-size: 0.75rem; letter-spacing: 0.08em; text-transform: uppercase; color: var(--muted-foreground); }
.level h2 { margin: 0; font-family: var(--font-heading); font-size: 1.9rem; font-weight: 500; line-height: 1.15; }
.note, .victory p { font-size: 0.9rem; line-height: 1.45; color: var(--panel-text); }

/* A note and a win take the same room, so that the controls below them stay still. */
.message { min-height: 5.25rem; }
.victory { display: grid; gap: 0.6rem; }
.onward { display: flex; flex-wrap: wrap; gap: 0.4rem; }
.onward button { flex: auto; }
.onward:has(button + button) button { gap: 0.25rem; padding-inline: 0.4rem; }
.victory strong { color: var(--gold); }

.share { display: grid; gap: 0.5rem; }
.share .row { --gap: 0.5rem; }

.pictures { display: grid; gap: 0.5rem; padding: 0; list-style: none; }
.pictures li { margin: 0; }
.pictures button {
  display: grid;
  grid-template-columns: 1fr auto;
  align-items: baseline;
  gap: 0.35rem;
  width: 100%;
  padding: 0.5rem 0.75rem 0.7rem;
  text-align: start;
  border: 1px solid var(--panel-border);
  border-radius: 0.6rem;
}
.pictures button[aria-pressed="true"] { background: var(--panel-raised); border-color: #6f6248; }
.pictures small { color: var(--muted-foreground); white-space: nowrap; }
.pictures button:has(.glimpse) { grid-template-columns: auto 1fr auto; gap: 0.35rem 0.6rem; padding: 0.3rem 0.75rem 0.3rem 0.3rem; }
.pictures button:has(.glimpse) > span { align-self: end; }
.pictures button:has(.glimpse) > .bar { grid-column: 2 / -1; align-self: start; }
.glimpse { grid-row: span 2; align-self: center; width: 90px; height: 72px; border-radius: 0.3rem; outline: 1px solid var(--panel-border-strong); }
.match { font-size: 1.15rem; font-variant-numeric: tabular-nums; }
.made .match { color: var(--gold); }

/* The notch in the bar is the pass mark. */
.bar { position: relative; grid-column: 1 / -1; height: 5px; border-radius: 3px; background: #0e0f19; }
.bar span { display: block; height: 100%; border-radius: inherit; background: #b98340; }
.bar::after { content: ""; position: absolute; inset: -2px auto -2px 98%; width: 1px; background: #8d8fa8; }
.made .bar span { background: var(--gold); }

.shard { display: grid; gap: 0.45rem; }
.shard .row { --gap: 0.4rem; margin-top: 0.3rem; }
.picker { display: flex; gap: 0.3rem; margin-bottom: 0.3rem; }
.picker button {
  flex: 0 1 2.2rem;
  aspect-ratio: 1;
  text-align: center;
  font-size: 0.875rem;
  background: var(--panel-raised);
  border: 1px solid var(--panel-border-strong);
  border-radius: 50%;
}
.picker .home { color: #2a1c14; background: var(--gold); border-color: var(--gold); }
.picker [aria-pressed="true"] { box-shadow: 0 0 0 2px var(--panel), 0 0 0 3.5px #fff3c4; }
.dial { display: grid; grid-template-columns: 2.4rem 1fr 3.2rem; align-items: center; gap: 0.4rem; font-size: 0.875rem; }
.reading { text-align: end; font-variant-numeric: tabular-nums; color: var(--muted-foreground); }

.clock { display: grid; gap: 0.5rem; }
.clock .row { --gap: 0.5rem; }
.clock .row > svg { color: var(--gold); }
.clock time { font: 1.4rem var(--font-heading); font-variant-numeric: lining-nums tabular-nums; }

/* The dialogs. */
dialog { background: #1b1c2c; }

/* The two questions, which are the widget's .confirm, are headed as Levels and the help are. */
.gallery h2, .help h2, .confirm h2 { margin: 0; font-family: var(--font-heading); font-size: 1.5rem; font-weight: 500; }

dialog.gallery { width: min(46rem, 94vw); max-width: none; }
.gallery header p { margin: 0; }
.tiles { display: grid; grid-template-columns: repeat(auto-fill, minmax(8.5rem, 1fr)); gap: 0.75rem; }
.tiles button, .grade > button {
  display: grid;
  gap: 0.4rem;
  padding: 0.75rem;
  text-align: center;
  background: #12131f;
  border: 1px solid var(--panel-border);
  border-radius: 0.6rem;
}
.tiles button:hover, .grade > button:hover { background: var(--panel-raised); }
.gallery button[aria-current="true"] { border-color: var(--gold); }
.gallery small { color: var(--muted-foreground); }
.thumbnails { display: flex; justify-content: center; align-items: center; height: 5.5rem; }
.thumbnails svg { flex: 1; min-width: 0; width: 100%; height: 100%; }
.tiles [aria-label="Studio"] svg { flex: none; width: 2.5rem; color: var(--gold); }
.thumbnails polygon { fill: #3f445e; mix-blend-mode: screen; }
.won polygon { fill: #eba542; }
.gallery h3 { margin: 1rem 0 0.5rem; font-family: var(--font-heading); font-size: 1.25rem; font-weight: 500; }
.grades { display: grid; grid-template-columns: repeat(auto-fit, minmax(12rem, 1fr)); align-items: start; gap: 1rem 0.75rem; }
.grade { display: grid; gap: 0.4rem; }
.grade > button { gap: 0.1rem; }
.grade strong { color: var(--gold); }
.grade form { display: grid; grid-template-columns: minmax(0, 1fr) auto; gap: 0.4rem; margin: 0; }
.grade p { margin: 0; font-size: 0.875rem; }

dialog.help { width: min(44rem, 94vw); max-width: none; }
.help-columns { display: grid; grid-template-columns: repeat(auto-fit, minmax(16rem, 1fr)); gap: 1rem 2rem; font-size: 0.9rem; }
.help-columns p { margin: 0 0 0.8rem; color: var(--panel-text); }
.help-columns strong { color: var(--gold); }

/* On a narrow screen the room stays at the top, and the panel scrolls beneath it. Under 30rem the
   two don't fit side by side, whatever the window's shape. */
@media (max-width: 56rem) and (orientation: portrait), (width < 30rem) {
  .desk { grid-template: min(104vw, 58dvh) minmax(0, 1fr) / minmax(0, 1fr); }
  aside { gap: 0.75rem; padding: 0.75rem 1rem 1.25rem; border-inline-start: 0; }
  aside > section { padding-top: 0.75rem; }
  aside > .level { padding-top: 0; border-top: 0; }
  aside > header { order: 1; }
  .level { gap: 0.5rem; }
  .level h2 { font-size: 1.5rem; }
  .notice p { font-size: 0.75rem; padding-block: 0.15rem; }
}

@media (30rem <= width <= 56rem) and (orientation: landscape) {
  .desk { grid-template-columns: minmax(0, 1fr) 18.5rem; }
  aside { padding-inline: 0.9rem; }
}

/* A small room has no space over the frame, so there the notice lies over the desk. */
@container (width < 19rem) or (height < 15rem) {
  .notice { inset-block: auto 25%; }
  .notice p { flex-wrap: wrap; justify-content: center; gap: 0 0.75rem; padding: 0.1rem 0.6rem; font-size: 0.75rem; }
}
