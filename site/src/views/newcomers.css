ul { margin: 0; padding: 0; list-style: none }
li { margin: 0; border-top: 1px solid var(--border) }
.choice {
  display: flex;
  align-items: center;
  justify-content: space-between;
  gap: 8px;
  width: 100%;
  padding: 6px 14px;
  border-radius: 0;
  text-align: start;
  outline-offset: -2px;
}
.choice:hover { background: var(--muted) }
.choice[aria-pressed="true"] { background: var(--selected); box-shadow: inset 3px 0 var(--primary) }
.choice > span:first-child {
  display: grid;
  min-width: 0;
  line-height: 1.3;
  overflow-wrap: anywhere;
}
.choice small { color: var(--muted-foreground) }
.badge { flex: none }
.start { padding: 0 14px 14px }
.start p { margin: 0 0 10px; color: var(--muted-foreground) }
