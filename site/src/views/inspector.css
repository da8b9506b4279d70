.inspector h2 { overflow: hidden; text-overflow: ellipsis }
.details { display: grid; gap: 10px; padding: 0 14px 12px }
.details p { margin: 0 }

.figures { display: flex; gap: 24px; margin: 0 }
.figures dt { color: var(--muted-foreground); font-size: 0.86em; font-weight: 400 }
.figures dd { margin: 0; font-size: 1.1em; font-weight: 650; font-variant-numeric: tabular-nums }

.findings { display: grid; gap: 3px; margin: 0; padding: 0; list-style: none; font-size: 0.93em }
.findings li { display: flex; gap: 7px; margin: 0; line-height: 1.35 }
.findings li :global(svg) { flex: none; margin-top: 2px; color: var(--clear) }
.findings .problem, .findings .problem :global(svg) { color: var(--destructive); font-weight: 600 }
