header {
  display: flex;
  gap: 4px;
  align-items: center;
  height: 56px;
  padding-inline: 14px 8px;
}

hgroup { flex: 1; min-width: 0 }
h2 { margin: 0; font-size: 1rem; white-space: nowrap }
hgroup p { margin: 0; font-size: 0.82rem; line-height: 1.15 }

.tools { display: flex; gap: 4px }
.left { font-size: inherit; color: var(--muted-foreground); font-variant-numeric: tabular-nums }

.just-one { padding-inline: 8px }
.just-one[aria-pressed="true"] { background: #f0f3ff; color: #08091a }

/* The badge lies over the toolbar's advice, and stays in view if the toolbar is scrolled away. */
.covered { visibility: hidden }
.trend { position: sticky; top: 32px; height: 0; pointer-events: none }

.trend strong {
  position: absolute;
  bottom: 0;
  left: 12px;
  display: flex;
  gap: 5px;
  align-items: center;
  padding-inline: 9px 13px;
  border-radius: 13px;
  color: #08091a;
  font-size: 1.1rem;
  line-height: 26px;
}

.trend-warmer { background: #ff9a52 }
.trend-colder { background: #a9c4ff }

@media (prefers-reduced-motion: no-preference) {
  .trend strong { animation: trend-pop 0.25s ease-out }
}

@keyframes trend-pop { from { scale: 1.15 } }

/* As the room runs out, the buttons tighten, the heading shrinks, and at last it takes its own row. */
.mystery hgroup { container-type: inline-size }
.mystery h2 { font-size: min(1rem, 10cqi); white-space: normal }

@container planet (max-width: 550px) {
  .segmented button { padding-inline: 6px }
}

@container planet (max-width: 510px) {
  .just-one { width: min-content; padding-block: 0; font-size: 0.75rem; line-height: 1; white-space: normal }
}

@container planet (max-width: 480px) {
  .tool-name { display: none }
  hgroup p { font-size: 0.75rem }
}

@container planet (max-width: 335px) {
  header { flex-wrap: wrap; height: auto; min-height: 56px; padding-block: 4px }
  .mystery hgroup { flex-basis: 125px }
}
