.pattern { display: grid; gap: 0.6rem; margin: 0; padding: 0 }

#preview {
  position: relative;
  flex: 1;
  min-height: 7.5rem;
  padding: 0.3rem 0.6rem;
  border-radius: 0.75rem;
  background: var(--night);
  text-align: center;
}

#preview p { position: absolute; inset: 1.5rem 1.5rem 0; align-content: center; color: var(--frost) }
#preview :global(canvas) { top: 1.5rem; height: calc(100% - 1.75rem) }

#verdict:empty { position: absolute }
#verdict p { display: flex; align-items: center; gap: 0.5rem; font-size: 0.875rem }

footer { display: grid; grid-template-columns: auto 1fr; gap: 0.5rem }
footer button { height: auto }

/* The pad leaves room for a verdict on three colors, which takes its own from the preview. */
@media (width >= 66rem) {
  .pattern :global(.pad) { width: 100%; max-height: max(100dvh - 27.5rem, 11rem) }
  #preview { min-height: 4.5rem }
}
