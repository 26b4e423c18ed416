@import "stet/look";
@palette { color: #4fb8e8; gray: cool }

:root { --radius: 10px; --font-size: 14px; --font-heading: Georgia, "Times New Roman", serif; }
html, body { height: 100%; margin: 0; background: #18222d; }

main {
  --panel-width: 316px;
  --page-margin: 12px;
  --toolbar-gap: 10px;
  /* This is roughly its tallest, and is only for placing the notices. Its contents set its height. */
  --toolbar-height: 56px;
  display: grid;
  grid-template: "stage panel" minmax(0, 1fr) "toolbar panel" auto / minmax(0, 1fr) var(--panel-width);
  gap: var(--toolbar-gap) 14px;
  box-sizing: border-box;
  height: 100dvh;
  padding: var(--page-margin);
  background: #18222d;
}
p { margin: 0; }

/* Notices stand just inside the map's left edge, clear of the toolbar and the zoom buttons above it. */
.toasts {
  --zoom-height: 40px;
  --zoom-top: calc(var(--page-margin) + var(--toolbar-height) + var(--toolbar-gap) + var(--zoom-height));
  --toasts-inset: auto auto calc(var(--zoom-top) + 14px) calc(var(--page-margin) + 12px);
}

/* The canvas. A frame that only hid its overflow would be scrolled to a sign that has the focus. */
.stage { grid-area: stage; position: relative; overflow: clip; border-radius: 14px; touch-action: none; }
.map { position: absolute; inset: 0; cursor: crosshair; }
.map canvas { position: absolute; inset: 0; width: 100%; height: 100%; outline-offset: -2px; }
.tool-trace .map { cursor: pointer; }
.no-gpu { position: absolute; top: 45%; left: 50%; translate: -50%; pointer-events: none; }

.zoom { position: absolute; bottom: 0; left: 0; width: 126px; }
.pin { position: absolute; translate: -50% -50%; white-space: nowrap; pointer-events: none; }
.sign { padding: 1px 0.7em; border-radius: 4px; background: #fbf4e4; box-shadow: 1px 2px 3px #0006; color: #33291f; font: 600 clamp(9px, 1.15vw, 16px) / 1.4 var(--font-heading); pointer-events: auto; }
.tool-hose .sign { pointer-events: none; }
.share { display: flex; align-items: center; gap: 0.4em; padding: 1px 0.6em; border-radius: 1em; background: #101820; box-shadow: 0 0 0 1px #fff8; color: white; font-weight: 600; }
.share .swatch { width: 0.8em; height: 0.8em; }
.share.culprit { background: #c22416; }

/* The toolbar */
.toolbar { grid-area: toolbar; display: flex; flex-wrap: wrap; align-items: center; gap: 8px 10px; }
.tools { display: flex; gap: 5px; }
.tool { position: relative; flex-direction: column; gap: 2px; min-width: 54px; height: 56px; padding: 4px 6px; font-size: 12px; }
.tool svg { width: 21px; height: 21px; }
.tool small { position: absolute; top: 3px; right: 4px; color: #f5c85b; font-size: 11px; }
.toolbar button[aria-pressed="true"] { background: #e9f5fb; color: #14202b; }
.toolbar button[aria-pressed="true"] small { color: #85600a; }

/* Undo acts at once, so it's outlined where the tools are filled, and it always shows its name. */
.undo { flex-direction: column; gap: 2px; height: 44px; padding: 0 6px; border: 1px solid #8fa3b8; background: none; font-size: 12px; }
.hint { flex: 1 1 95px; max-height: 56px; overflow: hidden; color: var(--muted-foreground); line-height: 1.3; }
.fund { display: grid; grid-template-columns: auto 1fr; align-items: center; column-gap: 6px; color: #f5c85b; font-weight: 600; font-variant-numeric: tabular-nums; }

/* These take no more room than the fund has without them, so the map isn't resized under a drag. */
.fund { min-width: 96px; line-height: 15px; }
.fund small { grid-column: span 2; font-size: 11px; font-weight: 400; white-space: nowrap; }
.speed { --gap: 5px; }

/* The panel */
.panel { grid-area: panel; display: flex; flex-direction: column; gap: 16px; overflow-y: auto; padding: 2px 4px; font-variant-numeric: tabular-nums; }
.panel h1 { margin: 0; font-size: 24px; font-weight: 500; letter-spacing: 0; }
.panel section { display: flex; flex-direction: column; gap: 3px; }
.panel header { display: flex; align-items: baseline; justify-content: space-between; gap: 8px; margin-bottom: 3px; }
.panel h2 { margin: 0; font: 600 14px var(--font-sans); }
.panel h2 svg { margin-right: 6px; vertical-align: -3px; }
.panel small { color: var(--muted-foreground); font-size: 12px; }
.panel button.small { margin-top: 8px; }

.timeline { position: relative; height: 8px; margin: 2px 0 5px; border-radius: 4px; background: linear-gradient(90deg, #f5c85b 22%, #4a7fb5 30% 48%, #a9dcec 58% 74%, #e08a66 80%, #323a73 88% 95%, #f5c85b); }
.timeline i { position: absolute; top: -3px; width: 4px; height: 14px; margin-left: -2px; border-radius: 2px; background: white; box-shadow: 0 0 0 2px #18222d; }

.line { display: grid; grid-template-columns: 10px 116px 1fr 70px; align-items: center; gap: 7px; min-height: 20px; font-size: 13px; text-align: left; white-space: nowrap; }
.line b { font-weight: 500; text-align: right; }
.shop { grid-template-columns: 10px 70px 1fr 70px; min-height: 24px; }
.shop.dry b { color: #8fdc9a; }
.shop.flooded b { color: #ff8f80; }
.swatch { width: 10px; height: 10px; border-radius: 50%; }

.bar { position: relative; display: flex; height: 8px; border-radius: 2px; background: #2a3745; }
.gauge i { background: #6ec6f0; }
.gauge.over i { background: #ff6a58; }
.gauge::after { content: ""; position: absolute; top: -3px; left: 50%; width: 2px; height: 14px; background: #e0b04a; }
.surface { background: #6ec6f0; }
.soil { background: #86b455; }
.drains { background: #7a8796; }
.key i { display: inline-block; width: 8px; height: 8px; margin: 0 4px 0 10px; border-radius: 2px; }

.findings { padding: 6px 10px 10px; border-radius: var(--radius); background: #243241; }
.findings header { align-items: center; margin: 0; }
.findings p { margin-bottom: 3px; font-size: 13px; line-height: 1.35; }
.blame, .praise { padding-left: 8px; border-left: 3px solid; color: #ff9a8c; }
.praise { color: #8fdc9a; }
.feeder .muted { text-align: right; }

/* The outlook has a dashed edge, since none of it has happened yet. */
.outlook { padding: 6px 9px 8px; border: 1px dashed #8fa3b8; border-radius: var(--radius); }
.outlook header { margin: 0; }
.outlook [role="tablist"] { gap: 0; margin: 0 0 3px; }
.outlook [role="tab"] { flex: 1 1 auto; justify-content: center; min-width: 0; height: 28px; min-height: 0; padding: 0; font-size: 13px; }
.outlook [role="tabpanel"] { margin: 0; padding: 0; }
.prospect { grid-template-columns: 10px 4.7em 4.7em 1fr auto; gap: 5px; }
.prospect small { text-align: right; }
.prospect strong { font-size: 12px; font-weight: 600; }
.better { color: #8fdc9a; }
.worse { color: #ff8f80; }
.morning { margin-top: 3px; font-size: 13px; line-height: 20px; }
.morning b { color: #f5c85b; font-weight: 600; }
.morning .spinner { margin-right: 6px; vertical-align: -2px; }
.aimed { min-height: 20px; font-size: 12px; line-height: 20px; white-space: nowrap; }
.chalk { display: flex; flex-wrap: wrap; gap: 3px 12px; margin: 2px 0 0; padding: 0; color: var(--muted-foreground); font-size: 12px; list-style: none; }
.chalk li { display: flex; align-items: center; gap: 4px; margin: 0; }
.chalk svg { width: 16px; height: 16px; border-radius: 3px; background: #4b5562; color: white; }
.chalk .shallow svg { stroke-width: 6; }
.chalk .drift svg { background: #c9ced4; color: #101820; }

dialog.ledger { width: min(46rem, 94vw); max-width: none; }
.ledger h2 { font: 500 22px var(--font-heading); }
.ledger > * + * { margin-top: 12px; }

/* The tools take a row of their own. */
@media (max-width: 1260px) {
  main { --toolbar-height: 108px; }
  .tools { flex: 1 0 100%; gap: 3px; }
  .tool { flex: 1; min-width: 0; height: 48px; padding-inline: 0; }
  .undo { flex-direction: row; gap: 5px; height: 32px; padding: 0 9px; }
}

/* A phone, either way up */
@media (max-width: 660px), (max-height: 480px) {
  /* A small button has no corner to spare, so its price stands beside its icon. */
  .tool { flex-flow: row wrap; align-content: center; gap: 2px 1px; }
  .tool small { position: static; line-height: 1; }
  .tool span { order: 1; flex-basis: 100%; }

  /* Little of the panel shows, so the outlook comes first, and then any trace. */
  .panel:has(.outlook) h1 { display: none; }
  .outlook { order: -2; }
  .outlook ~ .findings { order: -1; }
}

/* The map is kept 300 pixels wide, which the signs need, and the panel gives way. */
@media (max-width: 660px) and (orientation: landscape) {
  main { --panel-width: max(244px, 100vw - 344px); gap: 8px; padding: 8px; }
  .panel h1 { font-size: 20px; }
  .line { grid-template-columns: 10px 102px 1fr 56px; gap: 5px; font-size: 12px; }
  .shop { grid-template-columns: 10px 62px 1fr 66px; }
  .outlook { padding: 0 0 8px; border-width: 0 0 1px; border-radius: 0; }
  .prospect { grid-template-columns: 4.7em 4.3em 1fr auto; gap: 4px; }
  .prospect .swatch { display: none; }
}

/* A phone on its side */
@media (max-height: 480px) {
  /* A notice would hide much of so low a map, so it lies over the panel's bottom corner. */
  .toasts { --toasts-inset: auto 8px 8px auto; width: var(--panel-width); }
  .toast { gap: 4px; font-size: 12px; }
  .toast kbd { display: none; }

  .tool { min-width: 38px; height: 32px; }
  .tool span, .hint { display: none; }
  .tools { flex: 1 0 0; }

  /* A second row of buttons would be taken from the map's height. */
  .toolbar { column-gap: 5px; }
  .speed { --gap: 3px; }
  .speed button { width: 28px; min-width: 0; }
}

/* Where one row can hold all of the buttons, the tools make room in it for Undo. */
@media (max-height: 480px) and (min-width: 830px) {
  .tool { min-width: 32px; }
  .tool:has(small) { flex-basis: auto; }
  .undo { flex-direction: column; gap: 0; height: 32px; padding: 0 4px; font-size: 10px; line-height: 1.1; }
}

/* An upright window has the panel below the toolbar, so notices lie over the panel's foot. */
@media (max-width: 860px) and (orientation: portrait) {
  main { grid-template: "stage" 68vw "toolbar" auto "panel" minmax(0, 1fr) / minmax(0, 1fr); padding: 8px; }
  .toasts { --toasts-inset: auto auto 16px 16px; }
  .tool { font-size: 10px; }
  .hint { font-size: 12px; }
}

/* A narrow toolbar has no room for the hint beside Undo, so the hint has a line of its own. */
@media (max-width: 480px) and (orientation: portrait),
  (max-width: 860px) and (min-height: 481px) and (orientation: landscape) {
  main { --toolbar-height: 128px; }
  .hint { order: 1; flex-basis: 100%; font-size: 12px; }
  .fund { margin-left: auto; }
}
