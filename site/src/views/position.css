.position { display: flex; flex-wrap: wrap; align-items: center; gap: 8px }
.segmented button { min-width: 27px; padding-inline: 0 }
.input { width: 90px }
.input input { min-width: 0; font-variant-numeric: tabular-nums }

/* A mistake's message gets a line of its own, under all of the controls. */
form { display: contents }
form :global(.field-error) { order: 1; width: 100%; margin: 0 }
