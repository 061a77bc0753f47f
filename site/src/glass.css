.glass {
  position: relative;
  flex: 1;
  min-height: min(22rem, 80vw);
  outline-offset: -2px;
  cursor: crosshair;
  touch-action: pan-y;
  user-select: none;
}

/* A finger scrolls the page until there's something to pan. */
.glass.zoomed { touch-action: none }

/* The crystal is uncovered from its middle, which gives away nothing about earlier generations. */
.crystal { animation: freeze 0.9s ease-out }

@keyframes freeze {
  from { clip-path: circle(0%); filter: brightness(2.5) }
  to { clip-path: circle(75%) }
}

@media (prefers-reduced-motion: reduce) {
  .crystal { animation: none }
}
