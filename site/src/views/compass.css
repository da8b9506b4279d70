.ring { fill: none; stroke: var(--steel); opacity: 0.6 }
text {
  fill: var(--muted-foreground);
  font-size: 13px;
  font-weight: 600;
  text-anchor: middle;
  dominant-baseline: central;
}
