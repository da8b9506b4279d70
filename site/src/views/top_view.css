svg { touch-action: none }
.dial { fill: var(--sky-middle) }
.steel {
  fill: var(--steel);
  fill-opacity: 0.22;
  stroke: var(--steel);
  stroke-width: 2;
  stroke-linejoin: round;
}
.steel.blocked { fill: var(--blocked); stroke: var(--blocked) }
.ghost-mount {
  fill: var(--verdict);
  fill-opacity: 0.12;
  stroke: var(--verdict);
  stroke-width: 1.5;
  stroke-dasharray: 4 3;
  cursor: pointer;
}
.ghost-mount:hover { fill-opacity: 0.4 }
