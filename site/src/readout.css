.hairline { position: absolute; top: 0.7rem; bottom: 1.5rem; border-left: 1px dashed var(--muted-foreground); pointer-events: none }

.readout { position: absolute; z-index: 2; top: 1.5rem; left: 1.25rem; width: max-content; padding: 0.5rem 0.7rem; font-size: 0.8rem; background: var(--paper); border: 1px solid var(--border); border-radius: 8px; box-shadow: 0 4px 14px rgb(0 0 0 / 0.14) }
.low { top: auto; bottom: 0.5rem }
.flipped { left: auto; right: 1.25rem }

p { display: flex; gap: 0.6rem; margin: 0 0 0.25rem }
dl { display: grid; grid-template-columns: auto auto; gap: 0 1rem; margin: 0 }
dt, dd { margin: 0; font-size: inherit }
dt { color: var(--muted-foreground) }
dd { text-align: right; font-variant-numeric: tabular-nums }
