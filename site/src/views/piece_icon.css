.piece-icon {
  display: block;
  width: var(--icon-width, 3rem);
  height: auto;
  fill: none;
}

.bed { stroke: var(--icon-wood, #e6bf82); stroke-width: 18; }
.rails { stroke: var(--iron); stroke-width: 11; }
.between { stroke: var(--icon-wood, #e6bf82); stroke-width: 7; }
.sleepers { stroke: var(--iron); stroke-width: 14; stroke-dasharray: 1.4 4.6; stroke-dashoffset: -2.3; opacity: 0.6; }
.teeth { stroke: var(--iron); stroke-width: 8; stroke-dasharray: 2.6; }
.wedge { fill: var(--icon-wood, #e6bf82); stroke: var(--iron); stroke-width: 1.8; stroke-linejoin: round; }
