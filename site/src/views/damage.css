.legend { display: flex; flex-wrap: wrap; gap: 0.75rem 2rem; margin: 0 0 1.25rem; padding: 0; list-style: none }
.legend li { display: grid; margin: 0; padding-inline-start: 0.7rem; border-inline-start: 5px solid var(--verdict); line-height: 1.3 }
.legend li.none { opacity: 0.55 }
.legend small { color: var(--muted-foreground) }

.workbench { display: grid; grid-template-columns: minmax(0, 1fr) 21rem; align-items: start; gap: 1rem }

@media (max-width: 62rem) {
  .workbench { grid-template-columns: minmax(0, 1fr) }
  .workbench:has(:global(aside.open)) { padding-bottom: 55dvh }
}

@media (max-width: 44rem) {
  .legend { display: grid; grid-template-columns: 1fr 1fr; gap: 0.6rem }
}
