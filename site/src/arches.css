text { font-size: 0.7rem; font-weight: 600; text-anchor: middle; stroke: var(--paper); stroke-width: 3; stroke-linejoin: round; paint-order: stroke; fill: var(--foreground) }
.amount { fill: var(--tone) }
.name { stroke-width: 2.5 }
rect { fill: var(--tone) }
.barrier { stroke: var(--water); stroke-width: 2; stroke-dasharray: 5 3 }

.band { fill: var(--hauled); fill-opacity: 0.22; stroke: var(--hauled); stroke-opacity: 0.55 }
.traffic { fill: none; stroke: var(--hauled); stroke-width: 3; stroke-linecap: round; stroke-dasharray: 0 9 }

/* The dots run from cutting to embankment for a while after the pointer enters the drawings. */
@media (prefers-reduced-motion: no-preference) {
  :global(#plot:hover) .traffic { animation: drive 0.7s linear 30 }
  :global(#plot:hover) .back .traffic { animation-direction: reverse }
}

@keyframes drive { to { stroke-dashoffset: -9 } }
