/* It grows with its words, and as far as the other planet's, so that the skies stay level. */
header {
  display: flex;
  flex: 1 0 auto;
  gap: 4px;
  align-items: center;
  min-height: 3.5rem;
  padding: 4px 8px 4px 14px;
}

hgroup { flex: 1; min-width: 0 }
h2 { margin: 0; font-size: 1rem; white-space: nowrap }
hgroup p { margin: 0; font-size: 0.82rem; line-height: 1.15 }

.tools { display: flex; gap: 4px; align-items: center }
.left { font-size: inherit; color: var(--muted-foreground); font-variant-numeric: tabular-nums }

.just-one { padding-inline: 8px }
.just-one[aria-pressed="true"] { background: #f0f3ff; color: #08091a }

/* The badge lies over the toolbar's advice, and stays in view if the toolbar is scrolled away. */
.covered { visibility: hidden }
.trend { position: sticky; top: 2rem; height: 0; pointer-events: none }

.trend strong {
  position: absolute;
  bottom: 0;
  left: 12px;
  display: flex;
  gap: 5px;
  align-items: center;
  padding-inline: 9px 13px;
  border-radius: 0.8125rem;
  color: #08091a;
  font-size: 1.1rem;
  line-height: 1.625rem;
}

.trend-warmer { background: #ff9a52 }
.trend-colder { background: #a9c4ff }

@media (prefers-reduced-motion: no-preference) {
  .trend strong { animation: trend-pop 0.25s ease-out }
}

@keyframes trend-pop { from { scale: 1.15 } }

/* As the room runs out, the buttons tighten, the heading shrinks, and at last it takes its own row. */
.mystery { flex-wrap: wrap }
.mystery hgroup { flex-basis: 7.8rem; container-type: inline-size }
.mystery .tools { flex-wrap: wrap }
.mystery h2 { font-size: min(1rem, 10cqi); white-space: normal }

@container planet (max-width: 34.375rem) {
  .segmented button { padding-inline: 6px }
}

@container planet (max-width: 31.875rem) {
  .just-one { width: min-content; padding-block: 0; font-size: 0.75rem; line-height: 1; white-space: normal }
}

@container planet (max-width: 30rem) {
  .tool-name { display: none }
  hgroup p { font-size: 0.75rem }
}

/* Only large text comes to this. The badge stays on the advice, which is now above the buttons. */
@container planet (max-width: 18.5rem) {
  .yours { flex-wrap: wrap; align-content: end }
  .yours hgroup { flex-basis: 100%; min-height: 3rem }
  .yours .tools { height: 2.75rem }
  .trend { margin-block: calc(-2.75rem - 4px) calc(2.75rem + 4px) }
}
