.nudge { color: var(--frost); font-size: 0.8rem; text-align: center }

.shapes { display: flex; flex-wrap: wrap; gap: 0.3rem }
.shapes button { flex: auto; padding-inline: 0.3rem }

/* With three pens the buttons narrow a little, so that they still make one row. */
#seed :global(.toolbar) { flex-wrap: nowrap }
#seed :global(.toolbar button) { flex-shrink: 1; min-width: 0 }

/* The shapes move beside the pad, which leaves room for the crystal on a phone's first screen. */
@media (width < 66rem) {
  #seed { display: grid; grid: auto-flow dense / 5fr 4fr; align-items: center; gap: 0.5rem }
  #seed :global(.pad) { grid-row: span 2 }
  header, #seed :global(.toolbar), .nudge { grid-column: span 2 }
  .shapes button { flex-basis: 40% }
}
