@import "stet/look";

@palette { color: #7fd6ff; gray: cool }

:root {
  --night: #050a18;
  --edge: #9be4ff2b;
  --frost: #9be4ff;
  --mist: #a9bddb;
  --radius: 0.6rem;
  --font-heading: "Iowan Old Style", "Palatino Linotype", Palatino, Georgia, serif;
}

body { background: radial-gradient(120% 90% at 50% 0, #1a2f5c, #0a132b 60%, #070d1f) fixed #070d1f }
h1, h2 { font-family: var(--font-heading); font-weight: 400; letter-spacing: 0.01em }
p { margin: 0 }

/* A canvas fills its parent, and never has a say in the layout. */
canvas { position: absolute; inset: 0; width: 100%; height: 100% }

button:not(.primary, .plain, .ghost, .link, [role="tab"], [aria-pressed]) {
  border-color: var(--edge);
  background: #9be4ff12;

  &:hover:enabled { background: #9be4ff26 }
}

.segmented { flex: none; align-items: center; border: 1px solid var(--edge); background: none }
.segmented button[aria-pressed="true"] { background: #9be4ff2e }

.app {
  display: flex;
  flex-direction: column;
  gap: 0.9rem;
  max-width: 110rem;
  min-height: 100dvh;
  margin: auto;
  padding: 0.9rem 1.25rem;
  background: none;
}

.masthead,
main {
  display: grid;
  grid-template-columns: clamp(16rem, 20vw, 21rem) minmax(0, 1fr) clamp(20rem, 27vw, 29rem);
  gap: 1.1rem;
}

main { flex: 1 }

/* The seed and the shelf share the first column, and the others are as tall as both. */
@media (width >= 66rem) {
  main { grid-auto-flow: column; grid-template-rows: auto minmax(5.5rem, 1fr) }
  main > :nth-child(n + 3) { grid-row: span 2 }
}

.masthead {
  align-items: center;

  h1 { color: var(--frost); font-size: 1.6rem; font-style: italic; white-space: nowrap }
  h2 { font-size: 1.35rem }
  nav { display: flex; justify-content: end; gap: 0.5rem }
  hgroup { text-align: center }
  hgroup p { color: var(--mist) }
}

.panel {
  display: flex;
  flex-direction: column;
  gap: 0.7rem;
  padding: 0.9rem;
  border: 1px solid var(--edge);
  border-radius: 1.1rem;
  outline: none;
  background: #12204099;

  > header { display: flex; align-items: baseline; justify-content: space-between; margin: 0 }
  h2 { margin: 0; font-size: 1.3rem }
  small { color: var(--mist) }
  .primary { min-height: 2.6rem; font-size: 1rem }
}

dialog {
  border: 1px solid var(--edge);
  border-radius: 1.1rem;
  background: #0f1b38;

  > header { display: flex; align-items: center; justify-content: space-between }
  h2 { margin: 0; font-size: 1.5rem }
}

/* In their usual corner, toasts would cover the lock’s button. */
.toasts { --toasts-inset: auto auto 1rem 1rem }

@media (width < 66rem) {
  .app { padding-inline: 0.75rem }
  .masthead, main { grid-template-columns: minmax(0, 36rem); justify-content: center }
  .masthead { gap: 0.4rem; text-align: center }
  .masthead h2 { font-size: 1.1rem }
  main { gap: 0.6rem }
  .masthead nav { justify-content: center }
}

/* On a short screen, everything draws closer so that the window and the lock need no scrolling. */
@media (width >= 66rem) and (height < 50rem) {
  .app { gap: 0.5rem; padding-block: 0.5rem }
  .panel { gap: 0.45rem; padding-block: 0.7rem }
}

/* The colors are the puzzle, and its pictures need the night behind them, so the page keeps its own
   in a high-contrast theme. The look still adds borders and the theme's highlight, which are undone. */
@media (forced-colors: active) {
  :root { forced-color-adjust: none }
  button, .alert, [role="tooltip"] { border: 0 }
  [aria-pressed="true"], [aria-selected="true"], [aria-current="true"] { color: var(--foreground) }
  [role="tab"] { padding-inline: 0; background: none }
}
