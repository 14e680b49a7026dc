@import "stet/look";
@palette { color: #8a5a1c; gray: warm }

:root { --font-sans: "Iowan Old Style", "Palatino Linotype", Palatino, "Liberation Serif", serif; --font-heading: var(--font-sans); --font-size: 16px; --radius: 4px; }
body { margin: 0; background: #0b1517; font-variant-numeric: lining-nums tabular-nums; }
main { display: grid; height: 100dvh; }

.stage { container-type: size; position: relative; min-width: 0; overflow: hidden; }
.stage canvas { position: absolute; inset: 0; width: 100%; height: 100%; touch-action: none; }
.stage .alert { position: absolute; inset: 45% 15% auto; }

/* The labels cover the part of the canvas that always shows, and grow with it. */
.labels {
  position: absolute; inset: 0; margin: auto;
  width: min(100cqw, 150cqh); aspect-ratio: 3 / 2;
  font-size: min(1.55cqw, 2.325cqh); line-height: 1.15; color: #e9dfc6;
  pointer-events: none; user-select: none;
  --cold: #6cb8ff; --hot: #ff8d55; --work: #ffd766; --waste: #cf96ff;
}
.labels p { position: absolute; margin: 0; translate: -50% -50%; text-align: center; white-space: nowrap; }
.labels strong { display: block; font-size: 1.65em; }
.labels small { font-size: 0.85em; color: #c5c2b2; }

.cold { color: var(--cold); }
.hot { color: var(--hot); }
.work { color: var(--work); }
.waste { color: var(--waste); }
