label { margin: 0.7rem 0 0.25rem; gap: 0.2rem; font-weight: 400 }
p { margin: 0 }

/* These keep their heights, or a click that ends an entry would miss the control that it moved. */
textarea { field-sizing: fixed; width: 100%; min-height: 0; resize: vertical; font-size: 0.85rem; font-variant-numeric: tabular-nums }
#about-gates { height: 3lh; overflow-y: auto; font-size: 0.78rem; line-height: 1.35 }
