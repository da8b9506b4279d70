.position { display: flex; flex-wrap: wrap; align-items: center; gap: 8px }
.segmented button { min-width: 27px; padding-inline: 0 }
.input { width: 90px }
.input input { min-width: 0; font-variant-numeric: tabular-nums }
