.ground { fill: var(--ground) }
.level { stroke: var(--steel); opacity: 0.16 }
.ruler { fill: var(--muted-foreground); font-size: 12px; font-variant-numeric: tabular-nums }
.steel { fill: none; stroke: var(--steel); stroke-linejoin: round; stroke-linecap: round }
.steel.far { opacity: 0.5 }
.rod { stroke: var(--steel); stroke-width: 2 }
.beacon { fill: #e5392d; stroke: #e5392d44; stroke-width: 8 }
