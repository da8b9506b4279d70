.dial { fill: var(--sky-middle) }
.steel { fill: var(--steel); fill-opacity: 0.22; stroke: var(--steel); stroke-width: 2; stroke-linejoin: round }
.steel.blocked { fill: var(--blocked); stroke: var(--blocked) }
.leg { pointer-events: none }
.leg circle { fill: var(--foreground) }
.leg text { fill: var(--background); font-size: 12px; font-weight: 700; text-anchor: middle; dominant-baseline: central }
.viewer path { fill: var(--card); stroke: var(--muted-foreground); stroke-width: 1.3 }
.viewer circle { fill: var(--muted-foreground) }
