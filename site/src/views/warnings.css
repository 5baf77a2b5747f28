.warnings { display: grid; gap: 0.3rem; margin: 1rem 0 0; padding: 0.7rem 1rem; border-radius: var(--radius); background: var(--warning-soft); list-style: none }
li { display: flex; gap: 0.6rem; margin: 0; overflow-wrap: anywhere }
li :global(svg) { flex: none; margin-top: 0.2em; color: var(--warning) }
