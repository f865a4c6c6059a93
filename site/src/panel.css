/* The cursors' lines pass behind this, even at the very edges. */
header { position: relative; z-index: 1; pointer-events: none; display: flex; flex-wrap: wrap; align-items: baseline; justify-content: space-between; gap: 0 1rem; margin: 0.4rem -2px 0; padding: 0.1rem calc(0.5rem + 2px) 0.2rem; background: var(--paper) }
h2 { margin: 0; font: 600 0.85rem var(--font-sans) }
.legend { display: flex; flex-wrap: wrap; gap: 0 0.8rem; margin: 0; font-size: 0.75rem; color: var(--muted-foreground); overflow-wrap: anywhere }

.drawing { position: relative }
svg { display: block; width: 100% }
.rule { stroke: var(--foreground); stroke-opacity: 0.07 }
.tick { position: absolute; right: calc(100% + 0.4rem); translate: 0 -50%; font-size: 0.7rem; white-space: nowrap; color: var(--muted-foreground); font-variant-numeric: tabular-nums }
