small { padding-inline: 0.4rem; color: var(--mist) }
