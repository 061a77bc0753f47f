small { padding-inline: 0.4rem; color: var(--mist) }
.generations { display: flex; flex: 1 }

@container (width < 29rem) {
  .generations { flex-basis: 100% }
  .generations + .segmented, .segmented:first-child { margin-inline-end: auto }
}
