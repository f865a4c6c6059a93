.zero { stroke: var(--foreground); stroke-opacity: 0.3; stroke-dasharray: 4 4 }
.loops { fill: var(--hauled); fill-opacity: 0.3 }
.loop { --tone: color-mix(in srgb, var(--hauled) 40%, transparent) }
.level { fill: none; stroke: var(--hauled) }
.curve { fill: none; stroke: var(--foreground); stroke-width: 1.5; stroke-linejoin: round }
.steps { fill: none; stroke: var(--tone); stroke-width: 4; stroke-linecap: round }
