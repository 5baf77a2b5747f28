figure { margin: 0 }
svg { display: block; width: 100%; height: 5.5rem; cursor: crosshair }
path { fill: var(--verdict) }
.cursor { fill: none; stroke: var(--foreground); stroke-width: 1.5; vector-effect: non-scaling-stroke }
figcaption { display: flex; justify-content: space-between; margin-top: 0.2rem; color: var(--muted-foreground); font-size: 0.72rem }

@media (max-width: 62rem) { svg { height: 3rem } }
