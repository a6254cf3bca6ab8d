@import "stet/look";

@palette { color: #f0a63a; gray: cool }

:root {
  --font-heading: "Iowan Old Style", "Palatino Linotype", Palatino, Georgia, serif;
  --night: #11121d;
  background: var(--night);
}

/* The room takes all of the window that the panel doesn't need. */
.desk { display: grid; grid-template-columns: minmax(0, 1fr) 21rem; height: 100dvh; }
.stage { position: relative; min-height: 0; }
canvas { position: absolute; inset: 0; width: 100%; height: 100%; touch-action: none; }
canvas.can-grab { cursor: grab; }
canvas.grabbing { cursor: grabbing; }

aside {
  --gold: #f6c667;
  display: flex;
  flex-direction: column;
  gap: 1.1rem;
  padding: 1.1rem 1.25rem;
  overflow-y: auto;
  background: #171826;
  border-inline-start: 1px solid #2a2b3d;
}
aside > *, aside p { margin: 0; flex: none; }
aside > section { padding-top: 1rem; border-top: 1px solid #2a2b3d; }
h1 { font-size: 1.15rem; font-weight: 500; font-style: italic; letter-spacing: 0; color: var(--gold); }
input[type="range"] { width: 100%; }

.pictures { display: grid; gap: 0.5rem; padding: 0; list-style: none; }
.pictures li { margin: 0; }
.pictures button {
  display: grid;
  grid-template-columns: 1fr auto;
  align-items: baseline;
  gap: 0.35rem;
  width: 100%;
  padding: 0.5rem 0.75rem 0.7rem;
  text-align: start;
  border: 1px solid #2f3045;
  border-radius: 0.6rem;
}
.pictures button[aria-pressed="true"] { background: #222336; border-color: #6f6248; }
.pictures small { color: var(--muted-foreground); }
.match { font-size: 1.15rem; font-variant-numeric: tabular-nums; }
.made .match { color: var(--gold); }

/* The notch in the bar is the pass mark. */
.bar { position: relative; grid-column: 1 / -1; height: 5px; border-radius: 3px; background: #0e0f19; }
.bar span { display: block; height: 100%; border-radius: inherit; background: #b98340; }
.bar::after { content: ""; position: absolute; inset: -2px auto -2px 95%; width: 1px; background: #8d8fa8; }
.made .bar span { background: var(--gold); }

.clock { display: grid; gap: 0.5rem; }
.clock .row { --gap: 0.5rem; }
.clock .row > svg { color: var(--gold); }
.clock time { font: 1.4rem var(--font-heading); font-variant-numeric: lining-nums tabular-nums; }
