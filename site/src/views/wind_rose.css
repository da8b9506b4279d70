.total { font-variant-numeric: tabular-nums }
.total.danger { color: var(--destructive); font-weight: 650 }

.wedge path { fill: var(--tint) }
.wedge .leaving, .wedge .newcomer { fill: color-mix(in srgb, var(--tint) 70%, var(--tone)) }
.wedge.peak path, .wedge:hover path { fill: color-mix(in srgb, var(--tint) 35%, var(--tone)) }
.wedge path.excess.excess { fill: var(--blocked); stroke: var(--blocked); stroke-width: 2 }
.allowance {
  fill: none;
  stroke: var(--foreground);
  stroke-width: 1.2;
  stroke-dasharray: 5 3;
  pointer-events: none;
}

text { fill: var(--foreground); text-anchor: middle }
.percent { font-size: 27px; font-weight: 700 }
.percent.over { fill: var(--blocked) }
.of { fill: var(--muted-foreground); font-size: 12px }

.shares {
  display: grid;
  gap: 0;
  margin: 0;
  padding: 2px 14px 10px;
  font-size: 0.9em;
  line-height: 1.4;
}
.shares div { display: flex; justify-content: space-between }
.shares dt {
  display: flex;
  align-items: center;
  gap: 6px;
  color: inherit;
  font-size: inherit;
  font-weight: inherit;
}
.shares dd { margin: 0; font-variant-numeric: tabular-nums }
.worst { font-weight: 650 }
.swatch {
  width: 10px;
  height: 10px;
  border-radius: 2px;
  background: color-mix(in srgb, var(--tint) 70%, var(--tone));
}

/* A low window leaves more room for the rose. */
@media screen and (max-height: 760px) and (min-width: 1081px) {
  .shares { grid-template-columns: 1fr 1fr; gap: 0 14px; font-size: 0.8em; white-space: nowrap }
  .shares div { gap: 6px }
}
