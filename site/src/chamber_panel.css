.chamber {
  display: flex;
  flex-direction: column;
  gap: 0.6rem;
  min-width: 0;
}

.shelf {
  display: flex;
  flex: none;
  gap: 0.5rem;
  padding: 3px;
  overflow-x: auto;
  scrollbar-width: thin;
}

.shelf button {
  flex: none;
  width: 4.25rem;
  height: 4.25rem;
  padding: 2px;
  border: 1px solid var(--edge);
  border-radius: 0.75rem;
  background: var(--night);
}

.shelf button:hover,
.shelf button[aria-pressed="true"] { border-color: var(--frost) }
