.room { display: block; width: 100%; height: 100%; background: var(--wall); transition: background 1.2s; }
.panelling { fill: #10102c66; stroke: #ffffff14; stroke-width: 6; }
.sunbeam { fill: #ffe9b0; opacity: 0; transition: opacity 2s; }
.glow { transition: opacity 0.8s; }
.furniture, .bunting { transition: filter 0.8s; }
.bunting { opacity: 0.6; }
.string { fill: none; stroke: #f6ecd9; stroke-width: 2; }
.lampshade { fill: #ffe2a6; transition: fill 0.5s; }

.stitches, .crease, .sheet, .chalks, .toy-face { fill: none; stroke-linecap: round; stroke-linejoin: round; }
.stitches { stroke: #fff6; stroke-width: 2; stroke-dasharray: 4 7; }
.crease { stroke: #d2bba9; stroke-width: 3; }
.sheet { stroke: #f6ecd9; stroke-width: 17; }
.chalks { stroke-width: 7; }
.toy-face { stroke: #44213a; stroke-width: 3.5; }

.unlit { --wall: #0d0e28; }
.unlit .furniture, .unlit .bunting { filter: brightness(0.5) saturate(0.55); }
.unlit .glow, .daylit .glow { opacity: 0; }
.unlit .lampshade, .daylit .lampshade { fill: #b7a9a6; }
.daylit { --wall: #35508c; }
.daylit .sunbeam { opacity: 0.16; }

/* A wider picture would show only the tips of the flags. */
@container (aspect-ratio > 1.08) { .bunting { display: none; } }
