.caption { cursor: pointer; font-size: 11px; fill: var(--muted-foreground) }
.caption.left { text-anchor: end }
.caption line { stroke: var(--steel); stroke-dasharray: 1 3; pointer-events: none }
.caption text { paint-order: stroke; stroke: var(--sky-middle); stroke-width: 3; stroke-linejoin: round }
.caption .name { font-size: 12.5px; font-weight: 600; fill: var(--tone) }
.caption.selected .name { text-decoration: underline }
