@import "stet/look";

@palette { color: #f2b134; gray: cool }

/* The page is always dark, as the rooms that it's used in are. */
:root { --radius: 8px; --mono: ui-monospace, "SF Mono", Menlo, Consolas, "DejaVu Sans Mono", monospace }

/* Each verdict has one color, wherever it's drawn. */
.is-good { --verdict: #33504f }
.is-kept { --verdict: #46c994 }
.is-missing { --verdict: #ff5a5f }
.is-empty { --verdict: #f4f1ea }
.is-small { --verdict: #ffc53d }
.is-stale { --verdict: #52b7ff }
.is-rejected { --verdict: #ff7ad9 }
.is-carried { --verdict: #8a70d6 }

.page { max-width: 92rem; margin-inline: auto; padding: 1rem clamp(0.75rem, 2.5vw, 2rem) 3rem }
code { font-family: var(--mono) }

.masthead { display: flex; flex-wrap: wrap; align-items: center; gap: 0.5rem 1rem; margin-bottom: 1rem }
.masthead h1 { display: flex; align-items: center; gap: 0.5rem; font-size: 1.35rem; letter-spacing: -0.02em }
.masthead h1 svg { color: var(--primary-text) }
.masthead > p { color: var(--muted-foreground); flex: 1 }

.stage-head {
  display: flex; flex-wrap: wrap; align-items: end; justify-content: space-between;
  gap: 0.75rem 2rem; margin-block: 1.5rem 1.25rem;
}
.stage-head h2 { font-size: 1.75rem; letter-spacing: -0.02em }
.stage-head hgroup p { color: var(--muted-foreground); max-width: 46rem }
.settings { --gap: 0.75rem 1.5rem }
label.inline { display: flex; align-items: center; gap: 0.5rem; font-weight: 400; white-space: nowrap }
label.inline .input { width: auto }
label.inline .input input { width: 2.75rem; text-align: end }
