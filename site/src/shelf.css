.shelf {
  display: grid;
  grid-auto-columns: 4rem;
  grid-auto-flow: column;
  gap: 0.45rem;
  padding: 3px;
  overflow: auto;
  scrollbar-width: thin;
}

@media (width >= 66rem) {
  .shelf {
    grid-auto-flow: row;
    grid-auto-rows: max-content;
    grid-template-columns: repeat(3, 1fr);
    contain: size;
  }
}

button {
  position: relative;
  aspect-ratio: 1;
  border: 1px solid var(--edge);
  border-radius: 0.75rem;
  background: var(--night);
}

button:hover,
button[aria-pressed="true"] { border-color: var(--frost) }

.inset {
  position: absolute;
  top: 0;
  left: 0;
  width: 32%;
  height: 32%;
  border-radius: 0.7rem 0;
  background: #16264b;
}
