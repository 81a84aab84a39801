.readout {
  display: flex;
  gap: 8px 20px;
  align-items: center;
  height: 116px;
  padding: 8px 16px;
  border-radius: 16px;
  background: #0d0f28;
  box-shadow: 0 0 0 1px var(--line);
}

.message { flex: 1; min-width: 0 }
.message strong { font-size: 1.15rem }
.message p { margin: 2px 0 0; color: var(--muted-foreground); line-height: 1.35 }

.actions { display: grid; gap: 8px; width: 150px }

.bars {
  display: flex;
  margin: 0;
  padding: 0;
  list-style: none;
}

.bars li { --tone: #8187c9; flex: 0 1 36px; width: 36px; min-width: 0; margin: 0 }
.bars li.worst { --tone: var(--mismatch) }
.bars li.fits { --tone: var(--fit) }

.bars button {
  display: grid;
  gap: 3px;
  justify-items: center;
  width: 100%;
  padding: 4px 0;
  border-radius: 8px;
}

.bars button[aria-pressed="true"] { background: var(--line) }
.bars .worst button { box-shadow: inset 0 0 0 1.5px var(--tone) }

.degrees { color: var(--tone); font-size: 0.72rem; font-weight: 600; font-variant-numeric: tabular-nums }

.track {
  display: flex;
  align-items: end;
  width: 10px;
  height: 44px;
  border-radius: 5px;
  background: var(--line);
}

.track span {
  width: 100%;
  min-height: 3px;
  border-radius: 5px;
  background: var(--tone);
  transition: height 0.25s;
}

.tag {
  width: 20px;
  border-radius: 50%;
  background: #f0f3ff;
  color: #08091a;
  font-size: 0.75rem;
  font-weight: 700;
  line-height: 20px;
  text-align: center;
}

.tag-compass { background: #aab2e0 }

@media (max-width: 900px) {
  .readout { flex-wrap: wrap; height: auto; padding-block: 12px }
  .message { flex-basis: 100%; min-height: 4.3rem }
  .bars { flex: 1; min-width: 0; min-height: 96px }
}

@media (max-width: 740px) {
  .bars { flex-basis: 100% }
  .degrees { font-size: 0.62rem }
  .actions { grid-template-columns: 1fr 1fr; width: 100% }
}
