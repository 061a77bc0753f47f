.toolbar { display: flex; flex-wrap: wrap; gap: 0.15rem }
.toolbar [aria-pressed="true"] { background: #9be4ff22; box-shadow: inset 0 0 0 1px var(--frost) }
.gap { flex: 1 }

.swatch {
  display: inline-block;
  flex: none;
  width: 0.85rem;
  height: 0.85rem;
  border-radius: 50%;
  background: currentColor;
  box-shadow: 0 0 0.5rem currentColor;
}
