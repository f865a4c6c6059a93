svg { display: block; width: 100%; max-width: 30rem; margin: 0.6rem auto 0 }
text { font-size: 12px; fill: var(--foreground) }
.title { font-weight: 600 }
.leader { stroke: var(--foreground); stroke-width: 0.6 }
circle { fill: var(--foreground) }

.earth { fill: light-dark(#ebe3d1, #332d26) }
.ground { stroke: light-dark(#7d6b4d, #a08c6a); stroke-width: 1.5 }
.earthwork { fill: var(--hauled); fill-opacity: 0.7 }
.cut { fill: #d9a441; fill-opacity: 0.5 }
.stripped { fill: var(--stripped); fill-opacity: 0.35; stroke: var(--stripped) }
.paving { fill: var(--tone) }
.road { stroke: var(--foreground); stroke-width: 2 }
