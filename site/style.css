@import "stet/look";
@palette { color: #8a5a1c; gray: warm }

:root { --font-sans: "Iowan Old Style", "Palatino Linotype", Palatino, "Liberation Serif", serif; --font-heading: var(--font-sans); --font-size: 16px; --radius: 4px; }
body { margin: 0; background: #0b1517; font-variant-numeric: lining-nums tabular-nums; }
main { display: grid; grid-template: 100dvh / 1fr 320px; }

.stage { container-type: size; position: relative; min-width: 0; overflow: hidden; background: #0b1517; }
.stage canvas { position: absolute; inset: 0; width: 100%; height: 100%; touch-action: none; cursor: crosshair; }
.stage canvas.over-door { cursor: pointer; }
.stage .alert { position: absolute; inset: 45% 15% auto; background: #f8f1df; }

/* The labels cover the part of the canvas that always shows, and grow with it. */
.labels {
  position: absolute; inset: 0; margin: auto;
  width: min(100cqw, 150cqh); aspect-ratio: 3 / 2;
  font-size: min(1.55cqw, 2.325cqh); line-height: 1.15; color: #e9dfc6;
  pointer-events: none; user-select: none;
  --cold: #6cb8ff; --hot: #ff8d55; --work: #ffd766; --waste: #cf96ff;
}
.labels p { position: absolute; margin: 0; translate: -50% -50%; text-align: center; white-space: nowrap; }
.labels strong { display: block; font-size: 1.65em; }
.labels small { font-size: 0.85em; color: #c5c2b2; }
.labels .kelvins { font-size: 0.9em; color: #2d2418; }

.cold { color: var(--cold); }
.hot { color: var(--hot); }
.work { color: var(--work); }
.waste { color: var(--waste); }

.book {
  display: flex; flex-direction: column; gap: 0.7rem; overflow-y: auto;
  padding: 1rem 1.1rem 1rem 1.4rem;
  color: #2d2418; background: #f1e7cf;
  box-shadow: inset 14px 0 16px -12px #3c280fb0;
  --cold: #175d9f; --hot: #ae3a10; --work: #805b00; --waste: #7330b4;
}
.book h1 { font-size: 1.45rem; line-height: 1.2; }
.advice, .setting, .this-run, .note { margin: 0; }
.book hgroup p { font-size: 0.87rem; }

.this-run { display: grid; grid-template-columns: 1fr 1.2fr 0.8fr; white-space: nowrap; }
.this-run > :last-child { text-align: right; }

.balance { display: block; margin: 0; }
.balance div { display: flex; justify-content: space-between; border-bottom: 1px solid #9db3bb80; }
.balance :is(dt, dd) { margin: 0; color: inherit; font: inherit; }
.balance dd { width: 4.6rem; text-align: right; border-left: 3px double #c4695c99; }
.balance .total { font-weight: bold; border-top: 1px solid; border-bottom: 3px double; }

/* It has room for four lines, so that the controls below it stay still. */
.advice { min-height: 4lh; flex: none; align-content: center; font-style: italic; line-height: 1.25; }

.book section { display: grid; gap: 0.5rem; padding-top: 0.7rem; border-top: 1px solid #2d241833; }
.book .segmented { display: flex; width: 100%; background: #ddcfab; }
.book .segmented button, .book .row > button { flex: 1; }
.book :is(.row, .trial) > button { background: #ddcfab; }
.book .segmented button { color: inherit; }
.book button[aria-pressed=true] { color: #fff6e0; background: #6b4413; }
.book input[type=range] { margin: 0; }
.swipe-guard { display: contents; }
.book .row label { font-size: 0.9rem; }
.setting { display: flex; justify-content: space-between; }

/* It keeps its room once the ten seconds are over, so that no control moves under her hand. */
.setup-note { margin: -0.45rem 0 -0.4rem; font-size: 0.87rem; font-style: italic; color: var(--work); }
.setup-note.over { visibility: hidden; }

.duty { min-height: 3.3rem; }
.next-run { display: grid; grid-template-columns: minmax(0, 1fr) minmax(0, 1.2fr); column-gap: 0.7rem; }
.next-run label { display: flex; align-items: center; gap: 0.35rem; font-size: 0.9rem; white-space: nowrap; }
.next-run input { width: 100%; min-width: 0; min-height: 0; height: 1.9rem; padding: 0 0.4rem; font-size: 1rem; background: #f8f1df; }

/* It keeps its line while it's empty, so that a refusal can't move the button that she's pressing. */
.note { grid-column: 1 / -1; min-height: 1lh; font-size: 0.78rem; }
.refusal { color: var(--hot); }
.trial { display: flex; align-items: center; gap: 0.5rem; font-size: 0.9rem; white-space: nowrap; outline: none; }
.trial progress { flex: 1; min-width: 0; }
.book > footer { margin-top: auto; }
.book .alert { width: 100%; margin: 0; padding: 0.3rem 0.6rem; font-size: 0.87rem; line-height: 1.25; color: var(--hot); background: #fff6e0; }

dialog { width: min(42rem, 94vw); max-width: none; }
dialog h2 { outline: none; }
dialog p { color: inherit; }
dialog, .toast { background: #f8f1df; }
dialog tr { --row-background: #f8f1df; }
dialog :is(header, footer, td) button { background: #ddcfab; }
.toasts { --toasts-inset: 0.5rem 0.8rem auto auto; width: 290px; }

/* The logbook leaves a strip along the top of the window, where only the latest announcement shows. */
:root { --strip: 4.6rem; }
dialog:has(.records) { display: flex; flex-direction: column; width: min(72rem, 94vw); max-height: calc(100dvh - var(--strip) - 0.5rem); margin-top: var(--strip); }
dialog.open-trial { width: min(42rem, 94vw); }
.shows-logbook .toasts { --toasts-inset: 0 0 auto; width: min(30rem, 94vw); margin-inline: auto; padding-block: 0.3rem; font-size: 0.9rem; line-height: 1.2; }
.shows-logbook .toast:not(:first-child) { display: none; }

/* Only its table scrolls, unless the window is too short for that. */
dialog:has(.records) > * { flex: none; }
dialog:has(.records) > :is([role=tabpanel], .records) { display: flex; flex: 0 1 auto; flex-direction: column; min-height: 8rem; }
dialog:has(.records) > footer { margin-top: 0; }
.book header.row > button { flex: none; }
.records table { font-size: 0.9rem; }

/* In a short window the ledger's page scrolls, and its last row stays in view. */
@media (orientation: landscape) {
  .book { padding-bottom: 0; scroll-padding-bottom: 7rem; }
  .book > footer { position: sticky; bottom: 0; z-index: 2; padding-block: 0.4rem 1rem; background: #f1e7cf; }
}

@media (orientation: portrait) {
  /* The picture sticks to the top, so a control that gets the focus has to scroll to below it. */
  html { scroll-padding-block: calc(100vw * 2 / 3 + 0.5rem) 0.5rem; }
  main { grid-template: auto 1fr / minmax(0, 1fr); min-height: 100dvh; }
  .stage { position: sticky; top: 0; z-index: 2; aspect-ratio: 3 / 2; }
  .labels { font-size: 2cqw; }
  .labels small { display: none; }
  .labels .flask small { display: block; width: 4.5em; font-size: 1.3em; white-space: normal; }
  dialog:has(.records) { padding: 0.9rem 1rem; }
  .toasts { --toasts-inset: 68vw auto auto 1rem; }
}
