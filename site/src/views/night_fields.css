.night { --gap: 0.75rem 0.5rem; margin-bottom: 0.75rem }
.night input { width: auto }
.night p { margin: 0; color: var(--warning) }
.night p:empty { position: absolute }

@media (min-width: 44rem) { .night button + label { margin-inline: 1rem } }
