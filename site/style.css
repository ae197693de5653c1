@import "stet/look";
@palette { color: #f2b866; gray: cool }

:root { --font-size: 14px; --radius: 10px; }
html, body { height: 100%; overflow: hidden; background: #05060f; }

#map { position: fixed; inset: 0; width: 100%; height: 100%; touch-action: none; cursor: crosshair; }
#map.tool-shape { cursor: grab; }
#map.tool-erase { cursor: pointer; }
.no-gpu { position: fixed; top: 45%; left: 50%; translate: -50%; }
main > header { position: fixed; top: 20px; left: 24px; }

/* Panels float over the map, and let it show through. */
.glass { background: rgb(9 10 26 / 0.72); border: 1px solid rgb(180 170 255 / 0.14); border-radius: 14px; }

.dock { position: fixed; bottom: 14px; left: 50%; translate: -50%; display: grid; gap: 6px; justify-items: center; width: max-content; max-width: calc(100vw - 16px); pointer-events: none; }
#hint { margin: 0; color: #cfc8ea; text-align: center; text-shadow: 0 0 6px #000, 0 0 2px #000; }
.tools { display: flex; align-items: center; gap: 2px; padding: 5px; pointer-events: auto; }
.tools hr { align-self: stretch; height: auto; margin: 4px; border: 0; border-left: 1px solid rgb(180 170 255 / 0.18); }
button[aria-pressed="true"] { color: #ffd596; background: rgb(255 190 110 / 0.16); }
.toasts { --toasts-inset: auto 1rem 6rem auto; }

aside { position: fixed; top: 14px; right: 14px; bottom: 14px; width: 220px; display: flex; flex-direction: column; gap: 10px; pointer-events: none; }
aside > * { pointer-events: auto; }
dt { font-size: 11px; letter-spacing: 0.06em; text-transform: uppercase; color: #a29cc4; }
dd { margin: 0; font-size: 20px; line-height: 1.2; font-variant-numeric: tabular-nums; color: #ffe9c7; }

.controls { display: grid; gap: 8px; padding: 12px 14px; font-size: 13px; }
.weather { display: flex; align-items: center; gap: 12px; }
.weather dl { display: block; margin: 0; }
.weather dd + dt { margin-top: 8px; }
.controls label { font-size: inherit; font-weight: 400; }
.traffic { gap: 2px; }

#dial { flex: none; width: 104px; height: 104px; border-radius: 50%; cursor: grab; touch-action: none; fill: none; stroke-linecap: round; }
#dial .ring { stroke: #8f86d8; fill: rgb(120 110 220 / 0.08); }
#dial .ticks { stroke: #8f86d8; stroke-width: 3; stroke-dasharray: 0.1 0.9; stroke-linecap: butt; opacity: 0.6; }
#dial .runway { stroke: #5a68c8; stroke-width: 2; }
#dial .in-use { stroke: #ffe2b0; stroke-width: 3; }
#dial .vane path { stroke: #8fe3ff; stroke-width: 2.5; }
#dial .vane circle { fill: #d9f6ff; }
