@import "stet/look";
@palette { color: #f2b866; gray: cool }

:root { --font-size: 14px; --radius: 10px; }
html, body { height: 100%; overflow: hidden; background: #05060f; }

#map { position: fixed; inset: 0; width: 100%; height: 100%; touch-action: none; }
.no-gpu { position: fixed; top: 45%; left: 50%; translate: -50%; }
main > header { position: fixed; top: 20px; left: 24px; }
