@import "stet/look";
@palette { color: #4fb8e8; gray: cool }

:root { --radius: 10px; --font-size: 14px; --font-heading: Georgia, "Times New Roman", serif; }
html, body { height: 100%; margin: 0; background: #18222d; }

main {
  display: grid;
  grid-template: "stage" minmax(0, 1fr) "toolbar" auto / minmax(0, 1fr);
  gap: 10px 14px;
  box-sizing: border-box;
  height: 100dvh;
  padding: 12px;
  background: #18222d;
}
p { margin: 0; }
.toasts { --toasts-inset: 24px auto auto 24px; }

/* The canvas */
.stage { grid-area: stage; position: relative; overflow: hidden; border-radius: 14px; }
.stage canvas { position: absolute; inset: 0; width: 100%; height: 100%; touch-action: none; cursor: crosshair; outline-offset: -2px; }
.tool-trace canvas { cursor: pointer; }
.no-gpu { position: absolute; top: 45%; left: 50%; translate: -50%; }

/* The toolbar */
.toolbar { grid-area: toolbar; display: flex; flex-wrap: wrap; align-items: center; gap: 8px 16px; }
.tools { display: flex; gap: 5px; }
.tool { position: relative; flex-direction: column; gap: 2px; min-width: 66px; height: 56px; padding: 4px 6px; font-size: 12px; }
.tool svg { width: 21px; height: 21px; }
.tool small { position: absolute; top: 3px; right: 6px; color: #f5c85b; font-size: 11px; }
.toolbar button[aria-pressed="true"] { background: #e9f5fb; color: #14202b; }
.toolbar button[aria-pressed="true"] small { color: #85600a; }
.hint { flex: 1 1 120px; max-height: 56px; overflow: hidden; color: var(--muted-foreground); line-height: 1.3; }
.fund { display: flex; align-items: center; gap: 6px; color: #f5c85b; font-weight: 600; font-variant-numeric: tabular-nums; }
.speed { --gap: 5px; }
