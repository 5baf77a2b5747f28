hgroup p.on-time, .empty p.on-time { color: var(--foreground); font-size: 1.15rem; font-weight: 600 }
/* The count is beside the heading, so that it doesn't push a field down while that's being typed in. */
hgroup { display: block }
hgroup h2, hgroup p.on-time { display: inline-block; margin: 0 1.25rem 0.25rem 0 }
.empty { margin-bottom: 1.25rem }
.settings { margin-bottom: 0.75rem }
.waves { display: flex; flex-wrap: wrap; gap: 0.25rem 1.25rem; margin-block: 0; padding: 0; list-style: none }
.waves li { margin: 0 }
.waves li::before { content: ""; display: inline-block; width: 0.7em; height: 0.7em; margin-inline-end: 0.45em; border-radius: 2px; background: var(--wave) }
.picked { max-width: none; min-height: 1.5em; margin: 0.6rem 0 1.5rem; color: var(--muted-foreground); overflow-wrap: anywhere }

.parts { margin: 0.3rem 0; padding: 0 0 0 0.7rem; border-inline-start: 4px solid var(--wave); list-style: none }
.parts li { margin: 0; line-height: 1.6; overflow-wrap: anywhere }
.parts code { margin-inline-start: 0.4rem; padding: 0; border: 0; background: none; color: var(--wave); user-select: all }
