header {
  display: flex;
  gap: 4px;
  align-items: center;
  height: 56px;
  padding-inline: 14px 8px;
}

hgroup { flex: 1; min-width: 0 }
h2 { margin: 0; font-size: 1rem; white-space: nowrap }
hgroup p { margin: 0; font-size: 0.82rem; line-height: 1.15 }

.left { font-size: inherit; color: var(--muted-foreground); font-variant-numeric: tabular-nums }

@container (max-width: 480px) {
  .tool-name { display: none }
  hgroup p { font-size: 0.75rem }
}
