.blizzard {
  display: flex;
  flex-direction: column;
  align-items: center;
  justify-content: end;
  width: 100vw;
  max-width: none;
  height: 100dvh;
  max-height: none;
  margin: 0;
  padding: 1.5rem 1rem;
  overflow: clip;
  border: 0;
  border-radius: 0;
  background: radial-gradient(circle at 50% 42%, #17306a, #0a1533 55%, var(--night));
}

.replay {
  position: relative;
  flex: 1;
  width: min(100%, 80dvh);
  margin: 0 0 1rem;
  background: radial-gradient(closest-side, #0b193df5 55%, #0b193d00);
}

.plaque {
  position: relative;
  display: grid;
  justify-items: center;
  gap: 0.5rem;
  padding: 1rem 1.75rem 1.25rem;
  border: 1px solid var(--edge);
  border-radius: 1.1rem;
  background: #081128e6;
  text-align: center;
}

.plaque p { color: var(--mist) }

/* These are the chamber's two doors, which slide apart. */
.shutter {
  position: absolute;
  inset: 0 50% 0 0;
  margin: 0;
  border-right: 5px solid #9db9e0;
  background:
    repeating-linear-gradient(30deg, #9be4ff14 0 1px, #0000 1px 48px),
    repeating-linear-gradient(150deg, #9be4ff14 0 1px, #0000 1px 48px),
    linear-gradient(90deg, #0c1834, #2b4677);
  translate: -101%;
  animation: slide-open 1.5s cubic-bezier(0.7, 0, 0.3, 1);
  pointer-events: none;
}

.shutter.right { inset: 0 0 0 50%; scale: -1 1; translate: 101% }

@keyframes slide-open {
  from { translate: 0 }
}

/* A still flake would never drift out from behind the replay or the plaque, so these stand aside. */
@media (prefers-reduced-motion: reduce) {
  .shutter { display: none }

  .blizzard {
    display: grid;
    grid-template: "sky replay" minmax(0, 1fr) "sky plaque" auto / minmax(0, 1fr) max(36%, 20rem);
    gap: 0.5rem;
    place-items: stretch;
    padding: 0.5rem;
  }

  .blizzard > :global(canvas) { position: static; grid-area: sky }
  .replay { grid-area: replay; width: auto; margin: 0 }
  .plaque { grid-area: plaque; margin: 0 }
}

@media (prefers-reduced-motion: reduce) and (orientation: portrait) {
  .blizzard {
    grid-template: "sky" minmax(0, 3fr) "replay" minmax(0, 1fr) "plaque" auto / minmax(0, 1fr);
  }
}
