@import "stet/look";

@palette { color: #7c6cff }

:root {
  --radius: 10px;
  --north: #ff5c9d;
  --south: #3df5b8;
  --aurora: linear-gradient(135deg, var(--north) 15%, var(--south) 85%);
  --mismatch: #ffc24b;
  --fit: #8fd8ff;
  --line: rgb(160 170 255 / 0.16);

  /* The skies are as large as they can be without making the page scroll. */
  --sky: min(max(100dvh - 284px, 440px), 50vw - 28px, 900px);
}

/* The look's grays give way to the night sky's blues. */
main.dark {
  --background: #0d0f28;
  --card: #151838;
  --popover: #151838;
  --muted: #1f2350;
  --muted-foreground: #a3a9d6;
  --secondary: #252a5c;
  --accent: #323878;
  --border: #2c3166;
}

body {
  background: radial-gradient(120% 70% at 50% 0, #171a3f, #070818 70%) #070818;
  min-height: 100dvh;
}

main {
  display: grid;
  grid-template-columns: minmax(0, 1fr);
  gap: 12px;
  width: calc(2 * var(--sky) + 20px);
  min-height: 100dvh;
  margin-inline: auto;
  padding-block: 12px;
  align-content: center;
  background: none;

  /* A readout that outgrows its room during a drag mustn't lengthen the page. */
  overflow-y: clip;
}

.planets {
  display: grid;
  grid-template-columns: repeat(auto-fit, var(--sky));
  gap: 12px 20px;
  align-content: start;
}

.planets > section {
  display: flex;
  flex-direction: column;
  overflow: clip;
  border-radius: 16px;
  container: planet / inline-size;
  background: #0d0f28;
  box-shadow: 0 0 0 1px var(--line);
}

canvas {
  display: block;
  width: 100%;
  aspect-ratio: 1;
  touch-action: manipulation;
  user-select: none;
  -webkit-tap-highlight-color: transparent;
}

/* In a wide, low window, the readout goes beside the planets. readout.css has the same query. */
@media (min-aspect-ratio: 7 / 4) and (min-width: 1100px) {
  :root { --sky: min(max(100dvh - 152px, 380px), 50vw - 178px, 900px) }

  main {
    grid-template-columns: calc(2 * var(--sky) + 20px) 280px;
    column-gap: 20px;
    width: fit-content;
  }

  main > header { grid-column: 1 / -1 }
}

/* Here the readout's height often varies, and centering would shift the planets from move to move. */
@media (max-width: 940px) {
  main { align-content: start }
}

@media (max-width: 740px) {
  :root { --sky: min(100vw - 20px, 520px) }

  main { width: var(--sky) }
}
