.ways { padding: 10px 14px 12px; border-top: 1px solid var(--border); overflow-wrap: anywhere }
h4, p, ul, li { margin: 0 }
ul { padding: 0 }
h4 { font-size: 1em; font-weight: 650 }
.no-ways { padding-top: 4px }

.way {
  display: flex;
  align-items: center;
  justify-content: space-between;
  gap: 10px;
  margin-top: 6px;
  padding: 6px 10px;
  border-radius: 6px;
  background: var(--muted);
  line-height: 1.35;
}
.way button { flex: none }
.way strong { font-weight: 600 }
.mount { white-space: nowrap }
.names { padding-inline-start: 18px; list-style: disc }
small, .note { display: block; color: var(--muted-foreground); font-size: 0.86em }
.note { padding-top: 8px; line-height: 1.35 }
