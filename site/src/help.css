.help { width: min(40rem, 100vw - 24px); max-width: none }

header { display: flex; align-items: center; justify-content: space-between }
h2 { margin: 0 }

ol, ul { display: grid; gap: 6px; margin-block: 14px; padding-left: 1.3em }
li { margin: 0 }

.storm-lesson {
  display: grid;
  grid-template-columns: 1fr 1fr;
  gap: 8px 16px;
  padding-top: 14px;
  border-top: 1px solid var(--line);
}

.storm-lesson p { grid-column: 1 / -1; margin: 0 }

figure { display: flex; flex-wrap: wrap; gap: 6px 12px; align-items: center; align-content: start; margin: 0 }
figcaption { flex: 1 1 7rem; margin: 0; color: inherit; font-size: inherit }
figure svg { width: 120px; height: 120px; border-radius: 10px; background: #08091a }
polygon { fill: currentColor; fill-opacity: 0.65; stroke: currentColor; stroke-width: 0.08 }
circle { fill: #44243d; stroke: #2d6fc4; stroke-width: 0.14 }
rect { fill: currentColor }
text { fill: #08091a; font-size: 7px; font-weight: 700; text-anchor: middle }

.legend { padding-block: 14px; border-block: 1px solid var(--line) }

.north { color: var(--north) }
.south { color: var(--south) }
.mismatch { color: var(--mismatch) }
