.agreed { display: flex; flex-wrap: wrap; align-items: center; gap: 2px 10px }
.unusable { width: 100%; margin: 0; color: var(--destructive); font-size: 0.93em }
