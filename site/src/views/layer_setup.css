.layer { display: grid; grid-template-columns: 11rem minmax(0, 1fr) 8.5rem 13rem auto; align-items: center; gap: 0.75rem 1.25rem; padding-block: 0.7rem; border-top: 1px solid var(--border) }
.layer hgroup { padding-inline-start: 0.7rem; border-inline-start: 5px solid var(--wave); overflow-wrap: anywhere }
.layer > *, .layer hgroup > * { margin: 0 }
.inputs, label { display: grid; gap: 0.25rem }
.inputs > span, label { color: var(--muted-foreground); font-size: 0.78rem; font-weight: 400 }
input:not([type=checkbox]), select { width: 100%; color: var(--foreground) }
.redo { display: flex; align-items: center; align-self: end; gap: 0.5rem; min-height: 2rem; color: var(--foreground); white-space: nowrap }
.redo input { margin: 0 }

@media (max-width: 60rem) {
  .layer { grid-template-columns: 8.5rem minmax(0, 1fr) }
  .layer hgroup, .inputs, .redo { grid-column: span 2 }
}
