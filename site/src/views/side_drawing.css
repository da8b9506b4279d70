svg { cursor: ns-resize; touch-action: none; outline-offset: -2px }
.waiting rect { fill: var(--card); fill-opacity: 0.94; stroke-dasharray: 5 4 }
.waiting text {
  fill: var(--tone);
  stroke: none;
  font-size: 13px;
  font-weight: 600;
  text-anchor: middle;
}
.room { fill: none; stroke: var(--clear); opacity: 0.55 }
