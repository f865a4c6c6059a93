#add-layer { margin-bottom: 0.4rem; font-size: 0.85rem }
.layer { display: flex; flex: 1; align-items: center; gap: 0.4rem; min-width: 0; text-align: left }
.layer .swatch { margin: 0 }
.layer strong { font-weight: 600; overflow-wrap: anywhere }
.layer small { flex: none; margin-left: auto; font-variant-numeric: tabular-nums }
.layer :global(svg) { flex: none; width: 0.8rem; height: 0.8rem; color: var(--muted-foreground) }
section > small { margin-top: 0.35rem }
