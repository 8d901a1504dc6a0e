.ghosts { pointer-events: none; stroke-width: 2; stroke-linejoin: round; }
.ghosts-planned { fill: #fff8; stroke: var(--blue); }
.ghosts-refused { fill: #e5484d66; stroke: var(--red); }
.ghosts-mended { fill: #7db4ff77; stroke: var(--blue); }
.ghosts-lid { fill: #fff6; stroke: white; stroke-dasharray: 4 4; }

text { font-size: 14px; font-weight: 700; text-anchor: middle; fill: #23262d; stroke: none; }
