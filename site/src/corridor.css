.corridor { width: 58rem; max-width: calc(100vw - 1.5rem) }

.doors {
  display: grid;
  grid-template-columns: repeat(auto-fill, minmax(min(9.5rem, 40%), 1fr));
  gap: 0.6rem;
}

.door {
  display: flex;
  flex-direction: column;
  align-items: center;
  gap: 0.15rem;
  padding: 0.5rem;
  border: 1px solid var(--edge);
  border-radius: 0.9rem;
  background: var(--night);
}

.door:hover,
.door[aria-current="true"] { border-color: var(--frost) }

.porthole { position: relative; width: 100%; aspect-ratio: 1 }

form { display: flex; flex-direction: row; align-items: center; gap: 0.6rem }
label { margin: 0; font-weight: 400 }
input { flex: none; width: 4.5rem; background: var(--night) }
