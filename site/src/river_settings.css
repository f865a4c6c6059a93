#add-river { margin-bottom: 0.4rem; font-size: 0.85rem }
.river + .river { margin-top: 0.35rem }
.river button { display: flex; align-items: center; gap: 0.4rem; width: auto; min-width: 0; text-align: left; overflow-wrap: anywhere }
.river strong { font-weight: 600; color: var(--water) }
.river button small { flex: none }
.river button :global(svg) { flex: none; width: 0.8rem; height: 0.8rem; color: var(--muted-foreground) }
.river label { display: flex; flex: none; align-items: center; gap: 0.4rem; font-size: 0.8rem; font-weight: 400 }
