header {
  display: flex;
  gap: 4px;
  align-items: center;
  height: 56px;
  padding-inline: 14px 8px;
}

hgroup { flex: 1; min-width: 0 }
h2 { margin: 0; font-size: 1rem; white-space: nowrap }
hgroup p { margin: 0; font-size: 0.82rem; line-height: 1.15 }

.left { font-size: inherit; color: var(--muted-foreground); font-variant-numeric: tabular-nums }

/* The badge lies over the toolbar's advice, and stays in view if the toolbar is scrolled away. */
.covered { visibility: hidden }
.trend { position: sticky; top: 32px; height: 0; pointer-events: none }

.trend strong {
  position: absolute;
  bottom: 0;
  left: 12px;
  display: flex;
  gap: 5px;
  align-items: center;
  padding-inline: 9px 13px;
  border-radius: 13px;
  color: #08091a;
  font-size: 1.1rem;
  line-height: 26px;
}

.trend-warmer { background: #ff9a52 }
.trend-colder { background: #a9c4ff }

@media (prefers-reduced-motion: no-preference) {
  .trend strong { animation: trend-pop 0.25s ease-out }
}

@keyframes trend-pop { from { scale: 1.15 } }

@container (max-width: 480px) {
  .tool-name { display: none }
  hgroup p { font-size: 0.75rem }
}
