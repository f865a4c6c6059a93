label { margin: 0.7rem 0 0.25rem; gap: 0.2rem; font-weight: 400 }
input { width: 100%; font-variant-numeric: tabular-nums; text-overflow: ellipsis }
p { margin: 0 0 0.25rem; font-size: 0.78rem }
p:empty { margin: 0 }
