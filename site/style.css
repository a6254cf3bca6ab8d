@import "stet/look";

@palette { color: #f0a63a; gray: cool }

:root {
  --font-heading: "Iowan Old Style", "Palatino Linotype", Palatino, Georgia, serif;
  --night: #11121d;
  background: var(--night);
}

/* The room takes all of the window that the panel doesn't need. */
.desk { display: grid; grid-template-columns: minmax(0, 1fr) 21rem; height: 100dvh; }
.stage { position: relative; min-height: 0; }
canvas { position: absolute; inset: 0; width: 100%; height: 100%; touch-action: none; }
canvas.can-grab { cursor: grab; }
canvas.grabbing { cursor: grabbing; }
