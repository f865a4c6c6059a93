.chart { padding: 0.6rem 1.5rem 0.6rem 3.5rem; border-top: 1px solid var(--border) }
#plot { position: relative; padding-top: 0.7rem; touch-action: pan-y; user-select: none; cursor: crosshair; outline-offset: 3px }

.axis { position: relative; height: 1.5rem; border-top: 1px solid var(--border) }
.axis span { position: absolute; top: 0.2rem; translate: -50% 0; font-size: 0.7rem; color: var(--muted-foreground); font-variant-numeric: tabular-nums }

.shade { position: absolute; top: 0; bottom: 1.5rem; background: var(--paper); opacity: 0.55; pointer-events: none }

.cursor { position: absolute; top: 0; bottom: 1.5rem; width: 15px; margin-left: -7.5px; cursor: ew-resize; touch-action: none; background: linear-gradient(var(--foreground) 0 0) center / 1.5px 100% no-repeat }
.cursor.away { background: none; bottom: auto }
.cursor.away span { opacity: 0.6 }
.cursor span { position: absolute; z-index: 1; top: -0.25rem; padding: 0.05rem 0.45rem; font-size: 0.75rem; font-weight: 600; font-variant-numeric: tabular-nums; color: var(--paper); background: var(--foreground) }
.cursor:hover span { background: var(--primary-text) }

/* The flags point away from each other, so that both can be grabbed when the cursors meet. */
.cursor-from span { right: 6.75px; border-radius: 5px 0 0 5px }
.cursor-to span { left: 6.75px; border-radius: 0 5px 5px 0 }

/* There's no room for a flag past the right edge, so there it turns in, and the other steps down. */
.cursor-to.at-edge span { left: auto; right: 6.75px; border-radius: 5px 0 0 5px }
.cursor-from.at-edge span { top: 2.75rem }

.controls { display: flex; flex-wrap: wrap; align-items: center; justify-content: end; gap: 0.5rem }
.hint { margin: 0.2rem 0 0; font-size: 0.8rem; color: var(--muted-foreground) }
.controls :global(.zoomable-buttons) { position: static }

@media (max-width: 56rem) {
  .chart { padding-left: 3.2rem; padding-right: 1.3rem }
}
