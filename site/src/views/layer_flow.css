figure { margin: 0 0 1.5rem; padding: 1.5rem; overflow-x: auto; border: 1px solid var(--border); border-radius: var(--radius); background: var(--card) }
svg { display: block; max-width: none; margin-inline: auto }
path { fill: none; stroke: var(--wave); stroke-width: 2; opacity: 0.7 }
rect { fill: color-mix(in oklab, var(--wave) 16%, var(--card)); stroke: var(--wave); stroke-width: 1.5 }
text { fill: var(--muted-foreground); font-size: 12px }
.name { fill: var(--foreground); font-size: 14px; font-weight: 600 }
.ignored rect { fill: var(--card); stroke: var(--input); stroke-dasharray: 4 4 }
