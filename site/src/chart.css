.chart { position: relative; padding: 0 1.5rem 0.5rem 3.5rem; border-top: 1px solid var(--border) }
#plot { position: relative }

.axis { position: relative; height: 1.5rem; border-top: 1px solid var(--border) }
.axis span { position: absolute; top: 0.2rem; translate: -50% 0; font-size: 0.7rem; color: var(--muted-foreground); font-variant-numeric: tabular-nums }

@media (max-width: 56rem) {
  .chart { padding-left: 2.9rem; padding-right: 1.3rem }
}
