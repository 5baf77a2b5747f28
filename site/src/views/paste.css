.inputs { display: grid; grid-template-columns: repeat(auto-fit, minmax(min(100%, 28rem), 1fr)); gap: 1.5rem 2rem }
section { display: grid; grid-template-columns: minmax(0, 1fr); align-content: start; gap: 0.6rem; --code-min-height: 22rem; --code-max-height: 22rem }
section > * { margin: 0 }
header { display: flex; align-items: center; gap: 0.75rem }
header h3 { margin: 0 }
header small { flex: 1; color: var(--muted-foreground) }
p, dd { color: var(--muted-foreground) }

textarea {
  display: block; width: 100%; height: 22rem; max-height: none; field-sizing: fixed;
  font: 0.75rem/1.65 var(--mono); white-space: pre; resize: none;
}

.command { display: flex; align-items: center; justify-content: space-between; gap: 0.5rem; padding: 0.25rem 0.25rem 0.25rem 0.75rem; border-radius: var(--radius); background: var(--muted) }
.command code, .examples code { padding: 0; border: 0; background: none; color: var(--foreground); font-size: 0.78rem }
.examples { display: grid; grid-template-columns: auto 1fr; gap: 0.2rem 1.25rem; align-items: baseline }
.examples > * { margin: 0 }

@media (max-width: 44rem) {
  .examples { grid-template-columns: minmax(0, 1fr); gap: 0 }
  .examples dd { margin-bottom: 0.5rem }
}
