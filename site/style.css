@import "stet/look";
@palette { color: #58b7c4; gray: cool }

html, body { margin: 0; height: 100%; overflow: hidden; background: #030a12; }
canvas { position: fixed; inset: 0; width: 100%; height: 100%; touch-action: none; }
.notice { position: fixed; inset: 45% 1rem auto; text-align: center; }
.overlay { position: fixed; inset: 0; width: 100%; height: 100%; pointer-events: none; }
.arrow { fill: none; stroke: #9fe8dc; stroke-width: 2; stroke-linecap: round; stroke-linejoin: round; }
.arrow line { stroke-dasharray: 1 7; }

/* The instruments float over the water, and the gaps between them let the pointer through. */
:root { --font-size: 14px; --radius: 10px; }
.glass { background: rgb(4 14 24 / 72%); border: 1px solid rgb(160 210 230 / 13%); border-radius: 14px; pointer-events: auto; }
.dock { position: fixed; inset: auto 8px 12px; display: flex; flex-wrap: wrap; justify-content: center; gap: 6px 8px; pointer-events: none; }
.dock > .glass { display: flex; align-items: center; gap: 4px; padding: 4px; }
.compass { display: grid; place-items: center; width: 32px; height: 32px; border: 1px solid #4fd8bd80; border-radius: 50%; color: #6fe8cf; }
.compass > span { display: grid; font-size: 20px; }
.toasts { --toasts-inset: auto 1rem 7rem auto; }
