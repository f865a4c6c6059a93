label { margin: 0.7rem 0 0.25rem; gap: 0.2rem; font-weight: 400 }
textarea { width: 100%; min-height: 0; resize: none; font-variant-numeric: tabular-nums }
p { margin: 0 0 0.25rem; font-size: 0.78rem }
p:empty { margin: 0 }
