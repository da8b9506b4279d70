.off-level { opacity: 0.35 }
.leg { pointer-events: none }
.leg circle { fill: var(--foreground) }
.leg text {
  fill: var(--background);
  font-size: 12px;
  font-weight: 700;
  text-anchor: middle;
  dominant-baseline: central;
}
.viewer path { fill: var(--card); stroke: var(--muted-foreground); stroke-width: 1.3 }
.viewer circle { fill: var(--muted-foreground) }
