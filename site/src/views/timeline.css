/* The whole figure scrolls, so a scrollbar narrows the times and the label along with the rows, and a mark at the end has its padding to spill into. */
figure {
  max-height: 27rem; margin: 0; padding: 0 1rem 0 0.5rem; overflow: hidden auto; isolation: isolate; scroll-padding-block: 3.25rem 2.5rem;
  border: 1px solid var(--border); border-radius: var(--radius); background: var(--card);
}

/* These stay in view. Their shadows cover the machines' numbers and the mark as those pass under. */
.axis, .delivery {
  position: sticky; z-index: 1; box-sizing: content-box; margin-inline-start: 2.25rem; border: 0 solid var(--card);
  background: var(--card); box-shadow: -2.25rem 0 var(--card), 2px 0 var(--card);
}

.axis { top: 0; height: 1.5rem; border-top-width: 0.75rem }
.axis span { position: absolute; inset-block: 0; padding-inline-start: 0.35rem; border-inline-start: 1px solid var(--input); color: var(--muted-foreground); font-size: 0.72rem; white-space: pre }
.axis.dated { height: 2.25rem; line-height: 1.3 }
.machines { display: grid; gap: 4px }
.machines:last-child { margin-bottom: 1rem }
.machine { display: grid; grid-template-columns: 2.25rem minmax(0, 1fr); align-items: center }
.machine small { padding-inline-end: 0.6rem; color: var(--muted-foreground); text-align: end }
.lane { position: relative; height: 1.9rem; border-radius: 4px; background: var(--muted) }

.mark { position: absolute; inset-block: 0; width: 2px; margin-inline-start: -1px; background: #fff; box-shadow: 0 0 0 1px var(--card); pointer-events: none }
.delivery { bottom: 0; height: 1.25rem; border-block-width: 4px 0.75rem }
.delivery span { position: absolute; padding-inline: 0.35rem; box-shadow: inset 2px 0 #fff; translate: -1px; font-size: 0.72rem; font-weight: 600; white-space: nowrap }
.delivery.before span { box-shadow: inset -2px 0 #fff; translate: calc(1px - 100%) }
.delivery.beyond span { box-shadow: none }

.bar {
  position: absolute; inset-block: 0; min-width: 2px; min-height: 0; padding: 0; overflow: hidden;
  border-radius: 4px; box-shadow: inset -2px 0 var(--card); background: var(--wave); color: #14110a;
  font: 600 0.78rem var(--mono); text-align: center; white-space: nowrap; cursor: pointer; transition: opacity 0.15s;
}
.bar:hover { background: var(--wave); filter: brightness(1.12) }
.bar.faded { opacity: 0.22 }
.bar[aria-pressed=true] { background: var(--wave); color: #14110a; box-shadow: inset 0 0 0 2px #fff }

@media (max-width: 44rem) { .axis span:nth-child(even) { display: none } }
