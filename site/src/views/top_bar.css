.top-bar {
  display: flex;
  flex-wrap: wrap;
  align-items: center;
  gap: 4px 12px;
  padding: 6px 16px;
  border-bottom: 1px solid var(--border);
  background: var(--card);
}
.logo { width: 26px; height: 26px; color: var(--primary-text) }
hgroup { display: block; min-width: 0; line-height: 1.2 }
hgroup p { margin: 0; color: var(--muted-foreground); font-size: 0.82em }
h1 { margin: 0; font-size: 1.15em; overflow-wrap: anywhere }
.commands { display: flex; align-items: center; gap: 4px; margin-inline-start: auto }

@media (max-width: 1080px) {
  .roomy { display: none }
}

@media (max-width: 760px) {
  .top-bar { column-gap: 8px; padding-inline: 8px }
  hgroup { flex: 1 }
  hgroup p, .logo { display: none }
  h1 { font-size: 1em }
}
