.review {
  display: grid;
  grid-template-columns: minmax(0, 1fr);
  gap: 22px;
  max-width: 1040px;
  margin: 16px auto;
  padding: 28px;
  border: 1px solid var(--border);
  border-radius: var(--radius);
  background: var(--card);
  overflow-wrap: break-word;
}
.review > header {
  display: flex;
  flex-wrap: wrap;
  align-items: center;
  justify-content: space-between;
  gap: 12px;
}
h2, h4, .summary { margin: 0 }
.old-count { margin: -12px 0 0; font-weight: 600 }
h3 {
  display: flex;
  flex-wrap: wrap;
  align-items: center;
  gap: 10px;
  margin: 0 0 8px;
  break-after: avoid;
}
h4 { font-size: 1em }

.overview, .proposal {
  display: grid;
  grid-template-columns: repeat(auto-fit, minmax(min(300px, 100%), 1fr));
  gap: 16px 28px;
  align-items: start;
  break-inside: avoid;
}
.sky { border-radius: var(--radius); pointer-events: none }
.overview :global(.wind svg) { display: block; width: 100%; max-height: 370px }
.proposal { padding-top: 20px; border-top: 1px solid var(--border) }
.proposal p, .proposal :global(.agreed) { margin: 0 0 8px }

.facts { display: grid; grid-template-columns: auto 1fr; gap: 4px 16px; margin: 0 }
dt { color: var(--muted-foreground); font-weight: 400 }
dd { margin: 0; font-variant-numeric: tabular-nums }

.loads {
  display: grid;
  grid-template-columns: repeat(auto-fill, minmax(72px, 1fr));
  gap: 4px;
  margin: 0;
  break-inside: avoid;
}
.loads div { display: block; padding: 4px 8px; border-radius: 4px; background: var(--muted) }
.loads .over { background: var(--destructive-soft); color: var(--destructive); font-weight: 700 }

.signatures {
  display: grid;
  grid-template-columns: 2fr 2fr 1fr;
  gap: 24px;
  margin-top: 36px;
  color: var(--muted-foreground);
}
.signatures span { padding-top: 4px; border-top: 1px solid }

@media (max-width: 700px) {
  .review { margin: 0; padding: 16px; border: 0 }
}

@media print {
  .review { margin: 0; padding: 0; border: 0; print-color-adjust: exact }
  .screen-only { display: none }
}
