.night { --gap: 0.75rem; margin-bottom: 0.75rem }
.night input { width: auto }
.night button { margin-inline-end: 0.75rem }
.night p { margin: 0; color: var(--warning) }
.night p:empty { position: absolute }
