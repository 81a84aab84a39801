.readout {
  display: flex;
  gap: 8px 20px;
  align-items: center;
  min-height: 116px;
  padding: 8px 16px;
  border-radius: 16px;
  background: #0d0f28;
  box-shadow: 0 0 0 1px var(--line);
}

.message { flex: 1; min-width: 0 }
.message strong { display: block; font-size: 1.15rem; line-height: 1.25 }
.message p { margin: 2px 0 0; color: var(--muted-foreground); line-height: 1.35 }

.actions { display: grid; grid-template-columns: auto auto; gap: 8px; min-width: 170px }
.actions .action { padding-inline: 10px }
.actions .action:last-child { grid-column: 1 / -1 }

.storm { box-shadow: inset 1.5px 0 var(--north), inset -1.5px 0 var(--south) }
.storm[aria-pressed="true"] { background: var(--aurora); color: #08091a }

.bars {
  display: flex;
  max-width: 44%;
  margin: 0;
  padding: 0;
  list-style: none;
}

.bars li { --tone: #8187c9; flex: 0 1 36px; width: 36px; min-width: 0; margin: 0 }
.bars li.worst { --tone: var(--mismatch) }
.bars li.fits { --tone: var(--fit) }

.bars .bar {
  display: grid;
  gap: 3px;
  justify-items: center;
  width: 100%;
  padding: 4px 0;
  border-radius: 8px;
}

.bars .bar[aria-pressed="true"] { background: var(--line) }
.bars .worst .bar { box-shadow: inset 0 0 0 1.5px var(--tone) }

.degrees { color: var(--tone); font-size: 0.72rem; font-weight: 600; font-variant-numeric: tabular-nums }

.track {
  display: flex;
  flex-direction: column-reverse;
  width: 10px;
  height: 44px;
  border-radius: 5px;
  background: var(--line);
}

.track span {
  min-width: 3px;
  min-height: 3px;
  border-radius: 5px;
  background: var(--tone);
  transition: flex-basis 0.25s;
}

.tag {
  width: 20px;
  border-radius: 50%;
  background: #f0f3ff;
  color: #08091a;
  font-size: 0.75rem;
  font-weight: 700;
  line-height: 20px;
  text-align: center;
}

.tag-compass { background: #aab2e0 }

.tag-storm {
  display: grid;
  place-items: center;
  height: 20px;
  background: var(--aurora);
}

@media (min-aspect-ratio: 7 / 4) and (min-width: 1100px) {
  .readout { flex-direction: column; align-items: stretch; padding: 16px }
  .message { flex: 0 0 7rem }
  .bars { flex: 1 1 0; flex-direction: column; max-width: none; min-height: 66px; overflow-y: auto }
  .bars li { flex: 0 1 36px; width: auto; min-height: 22px }
  .bars .bar { display: flex; flex-direction: row-reverse; gap: 10px; align-items: center; height: 100%; padding: 0 8px }
  .degrees { width: 2.2rem; font-size: 0.85rem; text-align: right }
  .track { flex: 1; flex-direction: row; height: 10px }
}

@media (max-width: 940px) {
  .readout { flex-wrap: wrap; padding-block: 12px }
  .message { flex-basis: 100%; min-height: 4.3rem }
  .bars { flex: 1; min-width: 0; max-width: none; min-height: 96px }
}

@media (max-width: 740px) {
  /* There can be 14 bars, so they take some of the panel's padding too. */
  .bars { flex-basis: 100%; margin-inline: -10px }
  .degrees { font-size: clamp(0.6rem, 2.7vw, 0.72rem); letter-spacing: -0.03em }

  /* The storm changes the message's height, so with Reveal under it, a double tap could reveal. */
  .actions { grid-template-columns: 1fr 1fr 1.4fr; width: 100% }
  .actions .action:last-child { grid-column: auto; height: auto; white-space: normal }

  /* With large text, they stay in one row by giving up their icons. */
  .actions { container: actions / inline-size }

  @container actions (max-width: 16.5rem) {
    .actions .action { padding-inline: 2px }
    .actions :global(svg) { display: none }
  }
}
