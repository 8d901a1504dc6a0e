.marker { pointer-events: none; }

text {
  font-weight: 700;
  text-anchor: middle;
  fill: var(--iron);
  stroke: #fffdf6;
  stroke-width: 0.28em;
  stroke-linejoin: round;
  paint-order: stroke;
}

.gap-marker text { fill: var(--red); }
.tape { stroke: var(--red); stroke-width: 3.5; stroke-dasharray: 1 8; stroke-linecap: round; }
.arrow, .start-line { fill: var(--red); stroke: white; stroke-width: 2.5; stroke-linejoin: round; }

.reach { fill: #fff2; stroke: white; stroke-width: 2; stroke-dasharray: 7 6; }
.served text { fill: var(--green); }

.compass circle { fill: #fffa; }
.compass text { font-size: 17px; stroke: none; }
.north { fill: var(--red); }
.south { fill: var(--iron); }
