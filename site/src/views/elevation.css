.caption { cursor: pointer; font-size: 12px; fill: var(--muted-foreground) }
.caption.left { text-anchor: end }
.leader { stroke: var(--steel); stroke-dasharray: 1 3; pointer-events: none }
.caption text {
  paint-order: stroke;
  stroke: var(--sky-middle);
  stroke-width: 4;
  stroke-linejoin: round;
}
.caption .name { font-size: 14px; font-weight: 600; fill: var(--tone) }
.caption.selected .name { text-decoration: underline }

.leg-letter circle { fill: var(--foreground) }
.leg-letter text {
  fill: var(--background);
  font-size: 12px;
  font-weight: 700;
  text-anchor: middle;
  dominant-baseline: central;
}

/* On a phone, only the names are large enough to read. */
@media screen and (max-width: 500px) {
  .caption text:not(.name) { display: none }
  .caption .name { font-size: 15px; translate: 0 7px }
}
