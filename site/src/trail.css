#trail { display: flex; flex-wrap: wrap; align-items: center; justify-content: center; gap: 0.2rem 0.75rem }
#ancestry { display: flex; gap: 0.3rem }
#ancestry + p { flex: 1; font-size: 0.8125rem; line-height: 1.2; text-align: start }

#ancestry button {
  position: relative;
  width: 4rem;
  height: 3rem;
  border: 1px solid var(--edge);
  border-radius: 0.5rem;
  background: var(--night);
}

#ancestry button:hover { border-color: var(--frost) }
#ancestry button[aria-pressed="true"] { border-color: #9d6bff; box-shadow: 0 0 0 1px #9d6bff }

.turns { display: flex; align-items: center; gap: 0.4rem; white-space: nowrap }

@container (width < 33rem) {
  #ancestry + p { flex-basis: 100%; order: 1; text-align: center }
}
