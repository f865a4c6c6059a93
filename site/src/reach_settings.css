svg { display: block; width: 100%; margin-top: 0.5rem; overflow: visible }
.area { fill: var(--bought); fill-opacity: 0.12 }
.line { fill: none; stroke: var(--bought); stroke-width: 1.5; stroke-linejoin: round }
circle { fill: var(--bought); stroke: var(--paper); stroke-width: 1.5 }
text { font-size: 11px; text-anchor: end; fill: var(--bought); stroke: var(--paper); stroke-width: 3; paint-order: stroke }

input[type=range] { display: block; width: 100%; margin: 0 }
.ends { display: flex; justify-content: space-between; margin: 0; padding-left: 4px; font-size: 0.7rem; color: var(--muted-foreground) }
