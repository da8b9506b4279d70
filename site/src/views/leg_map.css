.leg-map {
  display: flex;
  flex: none;
  flex-direction: column;
  padding: 0 8px 8px;
  border-inline-start: 1px solid var(--border);
}
.letters, .lanes { display: flex; gap: 3px; padding-inline: 3px }
.letters span {
  width: 18px;
  padding-block: 3px;
  font-size: 0.86em;
  font-weight: 700;
  text-align: center;
}
.lanes { position: relative; flex: 1; cursor: ns-resize; touch-action: none; user-select: none }
.lane { position: relative; width: 18px; background: var(--secondary) }
.lanes :is(.stretch, .taken, .window) { position: absolute; inset-inline: 0 }
.stretch { background: var(--verdict) }
.stretch.obstructed { opacity: 0.55 }
.lanes .taken { inset-inline: 6px; border-radius: 2px; background: var(--tone) }
.lanes .taken.selected { z-index: 1; inset-inline: 3px; box-shadow: 0 0 0 2px var(--card) }
.window { border: 1.5px solid var(--foreground); border-radius: 4px }

.key {
  display: flex;
  flex-wrap: wrap;
  gap: 0 14px;
  margin: 0;
  padding: 5px 14px;
  border-top: 1px solid var(--border);
  color: var(--muted-foreground);
  font-size: 0.86em;
  list-style: none;
}
.key li { margin: 0 }
.key li::before {
  content: "";
  display: inline-block;
  width: 10px;
  height: 10px;
  margin-inline-end: 5px;
  border-radius: 2px;
  background: var(--verdict);
}
.key .obstructed::before { opacity: 0.55 }

@media (max-width: 500px) {
  .leg-map { padding-inline: 3px }
  .lane, .letters span { width: 12px }
  .lanes .taken { inset-inline: 4px }
}
