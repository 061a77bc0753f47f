#damage { display: flex; align-items: center; align-self: center; gap: 0.75rem; margin: 0 }
