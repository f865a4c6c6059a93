.earth { fill: light-dark(#ebe3d1, #332d26) }
.ground { fill: none; stroke: light-dark(#7d6b4d, #a08c6a); stroke-width: 1.1; stroke-linejoin: round }
.road { fill: none; stroke: var(--foreground); stroke-width: 2; stroke-linejoin: round }
.cut, .fill, .paving { fill: var(--tone) }
.hatch { stroke: light-dark(#1d1512, #f3e9e2); stroke-width: 1.2; stroke-opacity: 0.75 }
.stripped { fill: color-mix(in srgb, var(--stripped) 45%, var(--paper)) }
.speckles { stroke: var(--stripped); stroke-linejoin: round }
.speckle { fill: light-dark(#5a1f46, #ffd9f1) }

.speckled { background: radial-gradient(light-dark(#5a1f46, #ffd9f1) 0.9px, transparent 1.1px) center / 4px 4px color-mix(in srgb, var(--stripped) 45%, var(--paper)); outline: 1px solid var(--stripped); outline-offset: -1px }
.cutting { --tone: #d9a441 }
.hatched { background: repeating-linear-gradient(135deg, var(--foreground) 0 1px, var(--tone) 1px 3px) }

.water { fill: var(--water) }
.bridge { fill: none; stroke: var(--foreground); stroke-width: 1.5 }
.marker { stroke: var(--water); stroke-opacity: 0.5 }
.river text { fill: var(--water); font-size: 0.75rem; font-weight: 600; stroke: var(--paper); stroke-width: 3; paint-order: stroke }
.unbridged .bridge { stroke-dasharray: 2 3; stroke-width: 1 }

.gate .mark { fill: var(--foreground); stroke: var(--paper); stroke-width: 1.5 }
.gate .post { stroke: var(--foreground); stroke-opacity: 0.6; stroke-dasharray: 2 2 }
.gate text { fill: var(--foreground); font-size: 0.7rem; font-weight: 600; text-anchor: middle; font-variant-numeric: tabular-nums }
.diamond { --tone: var(--foreground); border-radius: 0; rotate: 45deg; scale: 0.85 }
