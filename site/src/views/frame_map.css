.shot { margin-bottom: 0.75rem; padding: 0.75rem 1rem 0.9rem; border: 1px solid var(--border); border-radius: var(--radius); background: var(--card) }
.shot header { display: flex; flex-wrap: wrap; align-items: center; gap: 0.25rem 0.75rem; margin-bottom: 0.6rem }
.shot header > * { margin: 0 }
.shot h3 { font: 600 1rem var(--mono); overflow-wrap: anywhere }
.description { flex: 1; color: var(--muted-foreground) }
.span { color: var(--muted-foreground); font: 0.75rem var(--mono) }

.track { display: grid; grid-template-columns: 8.5rem minmax(0, 1fr) 11.5rem; align-items: center; gap: 0.75rem; padding-block: 2px }
.layer { display: flex; flex-wrap: wrap; align-items: baseline; column-gap: 0.4rem; overflow-wrap: anywhere }
.layer b { font-weight: 500 }
.layer small { color: var(--muted-foreground); font-size: 0.72rem }
.layer .step { color: var(--primary-text) }
.due { padding: 0; border: 0; background: none; font-size: 0.72rem; overflow: hidden; text-overflow: ellipsis; white-space: nowrap }

.strip { position: relative; height: 1.25rem; overflow: hidden; border-radius: 3px }
.run { position: absolute; inset-block: 0; min-width: 3px; min-height: 0; padding: 0; border-radius: 0; background-color: var(--verdict); cursor: pointer }
.run:not(.is-good) { z-index: 1 }
.run:hover { filter: brightness(1.25) }
.run:focus-visible { z-index: 2; outline: 2px solid var(--foreground); outline-offset: -2px }
.ticks .run { background-image: linear-gradient(to left, rgb(0 0 0 / 0.5) 1px, transparent 1px) }
.playhead { position: absolute; inset-block: 0; z-index: 3; min-width: 3px; background: rgb(255 255 255 / 0.3); pointer-events: none }
.playhead.selected { background: none; box-shadow: 0 0 0 2px #fff, inset 0 0 0 1px #000 }

.note { display: flex; gap: 0.5rem; margin-top: 0.6rem; color: var(--warning); font-size: 0.82rem; overflow-wrap: anywhere }
.note :global(svg) { flex: none; margin-top: 0.15em }

@media (max-width: 44rem) {
  .shot { padding-inline: 0.75rem }
  .span { order: 1; flex-basis: 100% }
  .track { grid-template-columns: auto minmax(0, 1fr); gap: 0.1rem 0.75rem }
  .due { text-align: end }
  .strip { grid-area: 2 / 1 / 3 / 3; height: 1.5rem }
  .ticks .run { background-image: none }
}
