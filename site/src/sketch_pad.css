.pad {
  position: relative;
  border-radius: 0.75rem;
  background: var(--night);
  cursor: crosshair;
  touch-action: none;
  user-select: none;
}

.pad-seed { aspect-ratio: 8 / 7 }
.pad-bench { aspect-ratio: 11 / 8 }
