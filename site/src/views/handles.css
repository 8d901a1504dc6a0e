.handle { cursor: pointer; }

path { fill: transparent; stroke: transparent; stroke-width: 4; stroke-linejoin: round; }
circle { fill: #fffe; }
text { font-size: 14px; font-weight: 700; text-anchor: middle; fill: var(--iron); }

@media (hover: hover) {
  .handle:hover path { stroke: white; }
}

.handle.selected path { fill: #1d5fc455; stroke: var(--blue); }
