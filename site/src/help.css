.help { width: 46rem; max-width: calc(100vw - 1.5rem) }
.help > :not(header) { margin: 0.9rem 0 0 }

.example {
  display: grid;
  grid-template-columns: repeat(auto-fit, minmax(8rem, 1fr));
  gap: 0.5rem;
}

figure { margin: 0; padding: 0.5rem; border-radius: 0.75rem; background: var(--night) }
figure div { position: relative; height: 5.5rem }
figcaption { margin: 0; color: var(--mist); text-align: center }

li + li { margin-top: 0.4rem }
b { color: var(--frost) }
.keys { color: var(--mist); font-size: 0.85rem }
