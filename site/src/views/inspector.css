aside {
  position: sticky; top: 1rem; display: grid; grid-template-columns: minmax(0, 1fr); gap: 0.75rem;
  max-height: calc(100dvh - 2rem); overflow-y: auto; padding: 0.9rem 1rem 1rem;
  border: 1px solid var(--border); border-radius: var(--radius); outline: 0; background: var(--popover);
}
aside > *, h3 { margin: 0 }
header { display: flex; align-items: center; justify-content: space-between; overflow-wrap: anywhere }

.origins { display: grid; gap: 0.15rem; margin-inline: -0.5rem; padding: 0; list-style: none }
.origins li { margin: 0 }
.origins button { display: grid; grid-template-columns: auto 1fr; gap: 0 0.6rem; width: 100%; padding: 0.35rem 0.5rem; border-radius: 6px; text-align: start; line-height: 1.35 }
.origins button::before { content: ""; grid-row: span 2; align-self: stretch; width: 5px; background: var(--verdict) }
.origins button:hover { background: var(--accent) }
.origins code { padding: 0; border: 0; background: none }
.origins small { color: var(--muted-foreground) }

.stepper { display: flex; align-items: center; gap: 0.4rem }
.frame { font: 600 1.6rem/1 var(--mono) }
.verdict { flex: 1; margin-inline-start: 0.4rem; font-weight: 600 }
.verdict::before, .sources button::before {
  content: ""; display: inline-block; width: 0.6em; height: 0.6em; margin-inline-end: 0.35em; border-radius: 2px; background: var(--verdict);
}

.facts { display: grid; grid-template-columns: auto 1fr; gap: 0.25rem 1rem; align-items: baseline }
.facts > * { margin: 0 }
.facts dt { color: var(--muted-foreground); font-weight: 400 }
.sources { display: flex; flex-wrap: wrap; gap: 0 0.75rem }

/* With no room beside the strips, a selected frame is shown along the bottom of the window. */
@media (max-width: 62rem) {
  aside { position: static; max-height: none }
  aside.open { position: fixed; inset: auto 0 0; z-index: 10; gap: 0.5rem; max-height: 55dvh; border-radius: 12px 12px 0 0; box-shadow: 0 -8px 30px #000a }
}
