.nudge { color: var(--frost); font-size: 0.8rem; text-align: center }

.shapes { display: flex; flex-wrap: wrap; gap: 0.3rem }
.shapes button { flex: auto; padding-inline: 0.3rem }

/* These are narrowed so that three pens, the eraser and the three actions fit the panel. */
#seed :global(.toolbar button) { width: 1.875rem; min-width: 0 }

/* The controls move beside the pad, which leaves room for the crystal on a phone's first screen. */
@media (width < 66rem) {
  #seed { display: grid; grid-template-columns: 5fr 4fr; align-items: center; gap: 0.5rem }
  #seed :global(.pad) { grid-row: span 3 }
  header, .nudge { grid-column: span 2 }
  .shapes button { flex-basis: 40% }
}
