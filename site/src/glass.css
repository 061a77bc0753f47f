.glass { display: flex; flex: 1; flex-direction: column; outline-offset: -2px }

.pane {
  position: relative;
  flex: 1;
  min-height: min(22rem, 80vw);
  cursor: crosshair;
  touch-action: pan-y;
  user-select: none;
}

/* The buttons have a strip below the crystal, so that they never cover it. */
.sill {
  display: flex;
  flex-wrap: wrap;
  align-items: center;
  justify-content: end;
  gap: 0.3rem 0.6rem;
  min-height: 2.75rem;
  padding: 0.2rem 0.5rem;
}

.sill :global(.zoomable-buttons) { position: static }

@media (pointer: coarse) {
  .sill { min-height: 3.4rem }
}

@media (width >= 66rem) {
  .pane { min-height: 12rem }
}

/* A finger scrolls the page until there's something to pan. */
.glass.zoomed .pane { touch-action: none }
