.ghosts { pointer-events: none; stroke-width: 2; stroke-linejoin: round; }
.ghosts-planned { fill: #fff8; stroke: var(--blue); }
.ghosts-refused { fill: #e5484d66; stroke: var(--red); }
.ghosts-mended, .ghosts-hinted { fill: #7db4ff77; stroke: var(--blue); }
.ghosts-lid { stroke: white; stroke-dasharray: 4 4; }
.ghosts-lid path { fill-opacity: 0.68; }

/* A word may have stepped off its outline and onto a tree, so it has a halo. */
text {
  font-weight: 700;
  text-anchor: middle;
  fill: #23262d;
  stroke: #fffdf6;
  stroke-width: 0.22em;
  stroke-dasharray: none;
  paint-order: stroke;
}
