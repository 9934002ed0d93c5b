@import "stet/look";
@palette { color: #58b7c4; gray: cool }

html, body { margin: 0; height: 100%; overflow: hidden; background: #030a12; }
canvas { position: fixed; inset: 0; width: 100%; height: 100%; touch-action: none; }
.notice { position: fixed; inset: 45% 1rem auto; text-align: center; }
.overlay { position: fixed; inset: 0; width: 100%; height: 100%; pointer-events: none; }
.arrow { fill: none; stroke: #9fe8dc; stroke-width: 2; stroke-linecap: round; stroke-linejoin: round; }
.arrow line { stroke-dasharray: 1 7; }
