.overview { flex: 1 1 16rem }

/* The margins are a thumb wide, which lines the strip up with the slider. */
svg { display: block; width: calc(100% - 32px); height: 14px; margin: 0 16px -4px; overflow: visible }
path { fill: var(--tone) }
.window { fill: var(--foreground); fill-opacity: 0.07; stroke: var(--muted-foreground); vector-effect: non-scaling-stroke }
