.handle { cursor: pointer; }

path { fill: transparent; stroke: transparent; stroke-width: 4; stroke-linejoin: round; }
circle { fill: #fffe; }
text { font-size: 14px; font-weight: 700; text-anchor: middle; fill: var(--iron); }

.astray path { fill: #fff8; stroke: var(--red); stroke-width: 2; stroke-dasharray: 5 4; }
.astray .cross { stroke-width: 3.5; stroke-dasharray: none; pointer-events: none; }

@media (hover: hover) {
  .handle:hover path { stroke: white; }
}

.handle.selected path { fill: #1d5fc455; stroke: var(--blue); }
