@import "stet/look";

@palette { color: #f2b134; gray: cool }

/* The page is always dark, as the rooms that it's used in are. */
:root { --radius: 8px; --mono: ui-monospace, "SF Mono", Menlo, Consolas, "DejaVu Sans Mono", monospace }

/* Each verdict has one color, wherever it's drawn. */
.is-good { --verdict: #33504f }
.is-kept { --verdict: #46c994 }
.is-missing { --verdict: #ff5a5f }
.is-empty { --verdict: #f4f1ea }
.is-small { --verdict: #ffc53d }
.is-stale { --verdict: #52b7ff }
.is-rejected { --verdict: #ff7ad9 }
.is-carried { --verdict: #8a70d6 }

/* So does each wave of jobs. */
.wave-0 { --wave: #f2b134 }
.wave-1 { --wave: #f58b62 }
.wave-2 { --wave: #5fd0c0 }
.wave-3 { --wave: #9db8ff }
.wave-4 { --wave: #c5dd70 }

.page { max-width: 92rem; margin-inline: auto; padding: 1rem clamp(0.75rem, 2.5vw, 2rem) 3rem }
code { font-family: var(--mono) }

.masthead { display: flex; flex-wrap: wrap; align-items: center; gap: 0.5rem 1rem; margin-bottom: 1rem }
.masthead h1 { display: flex; align-items: center; gap: 0.5rem; font-size: 1.35rem; letter-spacing: -0.02em }
.masthead h1 svg { color: var(--primary-text) }
.masthead > * { margin: 0 }
.masthead > p { color: var(--muted-foreground); flex: 1 }

.stage-head {
  display: flex; flex-wrap: wrap; align-items: end; justify-content: space-between;
  gap: 0.75rem 2rem; margin-block: 1.5rem 1.25rem;
}
.stage-head h2 { font-size: 1.75rem; letter-spacing: -0.02em }
.stage-head hgroup p { color: var(--muted-foreground); max-width: 46rem }
.settings { --gap: 0.75rem 1.5rem }
label.inline { display: flex; align-items: center; gap: 0.5rem; font-weight: 400; white-space: nowrap }
label.inline .input { width: auto; padding-inline-end: 0.6rem }
label.inline .input input { width: 2.75rem; text-align: end }

/* The stages are drawn as a pipeline, each pointing into the next. */
.stages { display: flex; gap: 0; padding: 0; border: 0; box-shadow: none; background: none; --point: 14px }
.stages [role=tab] {
  flex: 1; display: grid; justify-content: start; justify-items: start; gap: 0; height: auto; min-width: 0;
  margin: 0 calc(3px - var(--point)) 0 0; padding: 0.6rem 1rem 0.6rem 2rem;
  border: 0; border-radius: 0; box-shadow: none; background: var(--muted); color: var(--foreground); line-height: 1.35;
  clip-path: polygon(0 0, calc(100% - var(--point)) 0, 100% 50%, calc(100% - var(--point)) 100%, 0 100%, var(--point) 50%);
}
.stages [role=tab]:first-child {
  padding-inline-start: 1rem; border-radius: var(--radius) 0 0 var(--radius);
  clip-path: polygon(0 0, calc(100% - var(--point)) 0, 100% 50%, calc(100% - var(--point)) 100%, 0 100%);
}
.stages [role=tab]:last-child {
  margin: 0; border-radius: 0 var(--radius) var(--radius) 0;
  clip-path: polygon(0 0, 100% 0, 100% 100%, 0 100%, var(--point) 50%);
}
.stages [role=tab]::after { display: none }
.stages [role=tab] small { color: inherit; opacity: 0.75; font-weight: 400 }
.stages [role=tab]:hover { background: var(--accent) }
.stages [role=tab][aria-selected=true] { background: #f2b134; color: #1c1405 }
.stages [role=tab]:focus-visible b { text-decoration: underline 2px; text-underline-offset: 3px }
[role=tabpanel] { padding: 0 }
.empty { margin-top: 2rem }

@media (max-width: 44rem) {
  .masthead > p { display: none }
  .masthead h1 { flex: 1 }
  .masthead .muted { order: 1; flex-basis: 100% }
  .stages { --point: 7px }
  .stages [role=tab] { flex: auto; padding: 0.7rem 0.5rem 0.7rem 0.85rem; font-size: 0.78rem }
  .stages [role=tab]:first-child { padding-inline-start: 0.5rem }
  .stages [role=tab] small { display: none }
  .stage-head h2 { font-size: 1.4rem }
}
