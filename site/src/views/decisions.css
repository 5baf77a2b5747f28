.row { --gap: 0.5rem; padding-top: 0.75rem; border-top: 1px solid var(--border) }
form.row { display: flex; align-items: center; justify-content: space-between; gap: 0.5rem; margin: 0 }
input { width: 5.25rem }
