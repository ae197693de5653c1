@import "stet/look";
@palette { color: #f2b866; gray: cool }

/* Each panel has a section, which holds all that changes for it from one window to another. Three
   kinds of window come up in more than one:

   - A *small* one is up to 860px wide or 540px high, and keeps only what's needed to play. Any
     larger has room across for the toolbar's icons and for the title's figures beside the airport,
     and room down for the title, the card and the toolbar.
   - A *narrow* one is a small one in which the toolbar may need two rows. One row is 640px on a
     touch screen, and so fits from 660px. A window that's up to 540px high can't spare a second, so
     it has narrower buttons, which fit from 568px.
   - A *flat* one is a phone on its side, under 400px high, in which the wind's panel reaches down to
     the toolbar's hints.

   fitting.tests finds each size that's compared with `width` or `height`, and tries both sides. */

:root { --font-size: 14px; --radius: 10px; --popover: light-dark(#fff, #12132b); --card: light-dark(#fff, #12132b); }
html, body { height: 100%; overflow: hidden; background: #05060f; }

/* ## The map */

#map { position: fixed; inset: 0; width: 100%; height: 100%; touch-action: none; cursor: crosshair; }
#map.tool-shape { cursor: grab; }
#map.tool-erase { cursor: pointer; }
.no-gpu { position: fixed; top: 45%; left: 50%; translate: -50%; }

/* ## What the panels share */

/* Panels float over the map, and let it show through. */
.glass { background: rgb(9 10 26 / 0.8); border: 1px solid rgb(180 170 255 / 0.14); border-radius: 14px; }
dt, figcaption { font-size: 11px; letter-spacing: 0.06em; text-transform: uppercase; color: #a29cc4; }
dd { margin: 0; font-size: 20px; line-height: 1.2; font-variant-numeric: tabular-nums; color: #ffe9c7; }
button[aria-pressed="true"] { color: #ffd596; background: rgb(255 190 110 / 0.16); }

/* These match the aircraft's colors on the map. */
.weight-light { --pearl: #7fe3f5; --pearl-size: 7px; }
.weight-medium { --pearl: #fff4ee; --pearl-size: 10px; }
.weight-heavy { --pearl: #ffbb5c; --pearl-size: 14px; }
.pearl { flex: none; width: var(--pearl-size); height: var(--pearl-size); border-radius: 50%; background: radial-gradient(circle at 35% 30%, #fff, var(--pearl) 60%); box-shadow: 0 0 8px var(--pearl); }

/* Small. */
@media (width <= 860px), (height <= 540px) {
  dd { font-size: 15px; }
}

/* ## The toolbar and its hints
   In a small window, `--toolbar-room` is the height that the title and the card leave for it. */

.dock { position: fixed; bottom: 14px; left: 50%; translate: -50%; display: grid; gap: 6px; justify-items: center; width: max-content; max-width: calc(100vw - 16px); pointer-events: none; }
#hint, #pen-hint { margin: 0; padding: 2px 12px; border-radius: 12px; background: rgb(9 10 26 / 0.7); color: #cfc8ea; text-align: center; }
main:not(:has(#map:focus-visible)) :is(#pen, #pen-hint) { display: none; }
#pen-hint { max-width: 380px; }
#pen { position: fixed; top: 50%; left: 50%; z-index: 2; width: 16px; height: 16px; translate: -50% -50%; border: 2px solid #8ff5cd; border-radius: 50%; box-shadow: 0 0 0 2px #05060f; pointer-events: none; }
.bars { display: flex; flex-wrap: wrap; justify-content: center; gap: 6px; }
.bar { display: flex; align-items: center; gap: 2px; padding: 4px; pointer-events: auto; }
.bar .tool { padding-inline: 9px; }
.bar .pace { padding-inline: 6px; font-size: 12px; }
[role="menuitem"] .shortcut { margin-left: auto; padding-left: 16px; }
.toasts { --toasts-inset: auto 1rem 6rem auto; }

/* Small. The hints give way to a card. */
@media (width <= 860px), (height <= 540px) {
  main { --toolbar-room: 74px; }
  .bar .tool svg, main:has(#card) .dock > p { display: none; }
}

/* Narrow. */
@media (width <= 567px), (width <= 659px) and (height >= 541px) {
  main { --toolbar-room: 134px; }
}

/* Flat. The hints keep to the left of the wind's panel. */
@media (width >= 568px) and (height <= 399px) {
  main { --toolbar-room: 62px; }
  .dock { bottom: 6px; }
  .dock > p:is(#hint, #pen-hint) { justify-self: start; max-width: 340px; font-size: 12px; }
  .bar { padding-block: 2px; }
}

/* Narrower buttons keep each bar inside a window that's under 360px wide, and keep both bars in one
   row where there's no room for a second. */
@media (width <= 359px), (width >= 568px) and (width <= 659px) and (height <= 540px) {
  .bar .tool { padding-inline: 6px; font-size: 13px; }
  .bar .icon { width: 36px; min-width: 0; }
}

/* A touch screen's toolbar is taller, so its hint comes level with the inset while that's above the
   toolbar, and has to keep between the panels. */
@media (pointer: coarse) and (width >= 861px) and (width <= 1540px) {
  #hint { max-width: 44vw; }
}

/* ## The right side: the wind and the traffic, with the board under them */

aside { position: fixed; top: 14px; right: 14px; bottom: 14px; width: 220px; display: flex; flex-direction: column; gap: 10px; pointer-events: none; }
aside > * { pointer-events: auto; }

.controls { display: grid; gap: 8px; padding: 12px 14px; font-size: 13px; }
.weather { display: flex; align-items: center; gap: 12px; }
.weather dl { display: block; margin: 0; white-space: nowrap; }
.weather dd + dt { margin-top: 8px; }
/* This keeps its room while it's empty, so the switches don't jump. */
#changing-over { height: 1lh; margin: -4px 0; color: #ffd596; font-variant-numeric: tabular-nums; }
.controls label { font-size: inherit; font-weight: 400; }
.traffic { gap: 2px; }

#dial { flex: none; width: 104px; height: 104px; border-radius: 50%; cursor: grab; touch-action: none; fill: none; stroke-linecap: round; }
#dial .ring { stroke: #8f86d8; fill: rgb(120 110 220 / 0.08); }
#dial .ticks { stroke: #8f86d8; stroke-width: 3; stroke-dasharray: 0.1 0.9; stroke-linecap: butt; opacity: 0.6; }
#dial .runway { stroke: #5a68c8; stroke-width: 2; }
#dial .in-use { stroke: #ffe2b0; stroke-width: 3; }
#dial .vane path { stroke: #8fe3ff; stroke-width: 2.5; }
#dial .vane circle { fill: #d9f6ff; }

.board { flex: 1; min-height: 0; max-height: 620px; position: relative; display: flex; flex-direction: column; padding: 10px 12px 14px; overflow: hidden; font-size: 13px; }
.board h2 small { font-size: inherit; letter-spacing: 0; text-transform: none; color: #ff9fd0; }
.board h2 { display: flex; justify-content: space-between; margin: 0; font-size: 11px; font-weight: 400; letter-spacing: 0.06em; text-transform: uppercase; color: #a29cc4; }
.board p { position: absolute; top: 40px; margin: 0 12px 0 0; color: #cfc8ea; }
.board ol { flex: 1; position: relative; margin: 0; padding: 0; list-style: none; overflow: clip; border-bottom: 2px solid #5df0a0; }
.board ol::after { content: ""; position: absolute; inset: 0 0 auto; height: calc(var(--kept, 0px) + 36px); background: linear-gradient(#0c0c20 var(--kept, 0px), transparent); pointer-events: none; }
.board li { position: absolute; inset: 0 0 0 46px; margin: 0; white-space: nowrap; pointer-events: none; }
.board button { position: absolute; bottom: var(--height); left: -11px; width: calc(100% + 11px); height: 24px; min-height: 0; translate: 0 50%; display: flex; align-items: center; gap: 6px; padding: 0 4px 0 11px; border-radius: 12px; font-size: inherit; cursor: pointer; pointer-events: auto; }
.board .pearl { position: absolute; left: 11px; translate: -50%; }
.board .gap { position: absolute; top: calc(100% - var(--height)); right: 100%; display: flex; align-items: center; padding-right: 9px; border-right: 1px solid rgb(255 220 170 / 0.35); font-size: 11px; color: #a29cc4; }
.board .callsign { margin-left: 12px; color: var(--pearl); }
.board .moved { font-size: 11px; color: #ff9fd0; }
.board .doing { margin-left: auto; font-size: 11px; color: #a29cc4; }

/* A marked row that's too far off for the board waits in a band at the top of it. */
.board ol:has(.marked) { --kept: 30px; }
.board .marked button { z-index: 1; bottom: min(var(--height), 100% - 16px); background: #1a1c38; }
.board ol:has(.marked ~ .marked) { --kept: 56px; }
.board .marked:has(~ .marked) button { bottom: min(var(--height), 100% - 42px); }
.board .called { position: absolute; right: 100%; padding: 0 3px; border-radius: 4px; font-size: 10px; color: #12132b; background: #ffd596; }
.board button[aria-pressed="true"] { box-shadow: inset 0 0 0 1.5px #8cf57f; }

/* Up to this width the inset is above the toolbar, and the board ends level with it. */
@media (width <= 1420px) {
  aside { bottom: 92px; }
}

/* Small. */
@media (width <= 860px), (height <= 540px) {
  aside { top: 8px; right: 8px; width: 176px; }
  .controls { gap: 4px; padding: 8px 10px; font-size: 12px; }
  .weather { gap: 8px; }
  .weather dd + dt { margin-top: 2px; }
  #dial { width: 70px; height: 70px; }
  #changing-over { margin: -2px 0 0; }
  .board { display: none; }
}

/* Flat. */
@media (width >= 568px) and (height <= 399px) {
  .controls { padding-block: 4px; }
}

/* ## The left side: the title and its figures */

.left { position: fixed; top: 14px; left: 14px; display: flex; flex-direction: column; gap: 10px; pointer-events: none; }
.left > header { display: grid; gap: 10px; padding: 12px 16px; }
h1 { margin: 0; font: italic 400 27px/1.1 Georgia, "Times New Roman", serif; letter-spacing: 0; color: #fff1dc; }
.figures { display: grid; grid-template-columns: 100px 70px 74px auto; gap: 8px 0; margin: 4px 0 0; }
.show-figures { display: none; }
.figures-panel { --popover-width: 260px; }
.figures-panel .figures { grid-template-columns: 1fr auto; }
header > .figures .both { grid-column: span 2; }
.legend { display: flex; gap: 16px; margin: 0; padding: 0; list-style: none; font-size: 13px; }
.legend li { display: flex; align-items: center; gap: 7px; margin: 0; }

/* Small. The figures are behind a button, and the title leaves 198px for the wind's panel. */
@media (width <= 860px), (height <= 540px) {
  .left { top: 8px; left: 8px; bottom: var(--toolbar-room); align-items: start; gap: 6px; }
  .left > header { max-width: calc(100vw - 198px); grid-template-columns: auto auto; gap: 6px 10px; padding: 8px 10px; }
  h1 { font-size: 18px; }
  .legend { flex-wrap: wrap; gap: 2px 8px; font-size: 11px; }
  header > .figures { display: none; }
  .show-figures { display: inline-flex; grid-area: 1 / 2 / 3; align-self: center; pointer-events: auto; }
}

/* Narrow. That button goes under the legend. */
@media (width <= 567px), (width <= 659px) and (height >= 541px) {
  .left > header { grid-template-columns: auto; }
  .show-figures { grid-area: auto; }
}

/* ## The card, which is under the title except in a small, upright window */

#card { container-type: inline-size; display: grid; gap: 1px; padding: 2px 6px 6px 16px; font-size: 13px; pointer-events: auto; }
.left:has(#card) { z-index: 1; }
#card header { display: flex; align-items: center; gap: 8px; }
#card h2 { flex: 1; margin: 0; font-size: 18px; color: var(--pearl); }
#card dl { display: grid; grid-template-columns: repeat(4, 1fr); gap: 4px 0; margin: 0 0 3px; }
#card .both { grid-column: span 2; }
#card dd { font-size: 15px; }
#card p { margin: 0; line-height: 1.25; color: #cfc8ea; }
#give-lap { justify-self: start; font-size: inherit; }

/* Where there's room, the button sits beside the laps, so it adds nothing to the card's height. */
@container (width >= 305px) {
  #card dl { grid-area: 2 / 1; grid-template-columns: 20% 20% 30% 30%; }
  #card .both { grid-column: auto; }
  #give-lap { grid-area: 2 / 1; place-self: end; min-width: 30%; padding-inline: 0; }
}

/* Small. It stops short of the airport, and scrolls if it must. */
@media (width <= 860px), (height <= 540px) {
  #card { width: min(340px, 50vw - 40px); padding-left: 12px; overflow: auto; }
}

/* Small and upright. It goes between the airport and the toolbar. */
@media (width <= 860px) and (orientation: portrait) {
  #card { position: fixed; inset: auto 8px var(--toolbar-room); width: auto; max-width: 420px; max-height: calc(50% - 24px - var(--toolbar-room)); margin-inline: auto; }
}

/* ## The inset
   It has two places, each with a block below. No window has both, and in any other it's hidden. */

.spotter { display: none; position: fixed; margin: 0; overflow: hidden; }
.spotter canvas { display: block; width: 100%; aspect-ratio: 8 / 5; contain: size; }
.spotter figcaption { position: absolute; inset: 2px 2px auto 12px; display: flex; align-items: center; justify-content: space-between; margin: 0; }

/* In a window that isn't small, it's in the bottom left corner. */
@media (width > 860px) and (height > 540px) {
  .spotter { display: block; left: 14px; bottom: 14px; width: min(24vw, 480px); }
  .spotter.large { bottom: 100px; width: min(60vw, 100vh); }

  /* It goes above the toolbar if it won't fit beside it. A touch screen's toolbar is 90px wider. */
  @media (width <= 1420px), (pointer: coarse) and (width <= 1540px) {
    .spotter { bottom: 92px; }
  }

  /* The title, a card and the inset need 700px of height, or 720px where the inset is largest. */
  @media (height <= 699px), (width >= 1421px) and (height <= 719px) {
    main:has(#card) .spotter { display: none; }
  }
}

/* In a small one that has room between the title and the airport, such as an upright phone, it
   goes there. */
@media (width <= 860px) and (height >= 740px) {
  .spotter { display: block; left: 8px; top: 72px; width: min(100vw - 200px, 300px); }
  .spotter.large { width: calc(100vw - 16px); z-index: 1; }

  /* In a narrow window, the button for the figures makes the title's panel taller. */
  @media (width <= 659px) {
    .spotter { top: 114px; }
  }

  /* Under 384px the title may wrap, since it needs about 185px beside the wind's panel. */
  @media (width <= 383px) {
    .spotter { top: 174px; }
  }

  /* Unless the window is upright, a card takes its place. */
  @media (orientation: landscape) {
    main:has(#card) .spotter { display: none; }
  }
}

/* ## The help */

.help { width: min(640px, 100vw - 24px); max-width: none; }
.help header { display: flex; align-items: center; justify-content: space-between; }
.help .shortcuts { display: block; columns: 2 240px; column-gap: 32px; }
.help .shortcuts > * { break-inside: avoid; }
.help dt, .help dd { font-size: 13px; letter-spacing: 0; text-transform: none; }
