.help { width: min(40rem, 100vw - 24px); max-width: none }

header { display: flex; align-items: center; justify-content: space-between }
h2 { margin: 0 }

ol, ul { display: grid; gap: 6px; margin-block: 14px; padding-left: 1.3em }
li { margin: 0 }

.legend { padding-block: 14px; border-block: 1px solid var(--line) }

.north { color: var(--north) }
.south { color: var(--south) }
.mismatch { color: var(--mismatch) }
