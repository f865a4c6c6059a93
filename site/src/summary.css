.summary {
  display: grid;
  grid-template-columns: 12rem 1fr 1.25fr;
  gap: 1rem 1.75rem;
  padding: 1rem 1.25rem;
}

h2 { font: 600 0.75rem var(--font-sans); letter-spacing: 0.06em; text-transform: uppercase; color: var(--muted-foreground); margin: 0 0 0.25rem }
p { margin: 0 }

.cursor-fields { display: grid; grid-template-columns: 1fr 1fr; gap: 0.25rem 0.5rem }
.cursor-fields label { font-size: 0.8rem; font-weight: 400; gap: 0.15rem }
.cursor-fields input { width: 100%; min-width: 0; font-size: 1rem; font-weight: 600; font-variant-numeric: tabular-nums }
.cursor-fields small { grid-column: 1 / -1; order: 1 }
.between p { display: flex; justify-content: space-between; align-items: baseline; margin-top: 0.5rem; font-size: 0.85rem }

.account { min-width: 0 }
.headline { display: flex; flex-wrap: wrap; align-items: baseline; gap: 0 0.5rem; font-size: 0.85rem; color: var(--muted-foreground) }
.headline strong { font-size: clamp(1.7rem, 2.2vw, 2.1rem); line-height: 1.15; letter-spacing: -0.02em; font-variant-numeric: tabular-nums; color: var(--foreground) }
.buy .headline strong { color: var(--bought) }

.bar { display: flex; gap: 2px; height: 0.55rem; margin: 0.4rem 0; border-radius: 3px; overflow: hidden }
.bar:empty { background: var(--muted) }
.bar span { flex-basis: 2px; background: var(--tone) }

dl { display: flex; flex-wrap: wrap; gap: 0.25rem 0.8rem; margin: 0; font-size: 0.8rem }
dl div { display: block }
dt { font-size: 0.8rem; color: var(--muted-foreground); font-weight: 400; white-space: nowrap }
dd { margin: 0; font-weight: 600; font-variant-numeric: tabular-nums }
.sum { margin-left: auto; text-align: right }

.layers { grid-column: 1 / -1; display: grid; grid-template-columns: subgrid; align-items: baseline; margin-top: -0.25rem; padding-top: 0.6rem; border-top: 1px solid var(--border) }
.layers h2 { margin: 0 }
.layers > :not(h2) { grid-column: 2 / -1; min-width: 0; font-size: 0.85rem }
.layers dl { gap: 0.4rem 1.75rem }
.layers dt { white-space: normal; overflow-wrap: anywhere }
.layers dd { font-size: 0.85rem; font-weight: 400; color: var(--muted-foreground) }
.layers strong { font-size: 1.15rem; color: var(--foreground) }

@media (max-width: 56rem) {
  .summary { grid-template-columns: 1fr; padding: 1rem }
  .layers > :not(h2) { grid-column: auto; margin-top: 0.25rem }
}
