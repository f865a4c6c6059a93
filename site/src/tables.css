.tables { padding: 0.5rem 1.25rem 1rem }
.caption { display: flex; align-items: center; justify-content: space-between; gap: 1rem; margin: 0.7rem 0 0.4rem }
.caption p { margin: 0; font-size: 0.85rem; color: var(--muted-foreground) }
.footnote { margin: 0.5rem 0 0; font-size: 0.85rem; color: var(--muted-foreground) }
.caption button { flex: none }
.link { font-variant-numeric: tabular-nums }
.buying { font-weight: 600; color: var(--bought) }
b { display: inline-block; min-width: 2.3em }

/* The table would align a chainage as a number, but a place reads better from the left. */
.tables :global(:is(.place, th:first-child, th:first-child > *)),
.tables :global(table:has(.place + .place) :is(th:nth-child(2), th:nth-child(2) > *)) { text-align: start; justify-content: start; flex-direction: row }
.tables :global(td:first-child) { text-align: start }
.tables :global(table) { margin-bottom: 0.5rem }

/* With the gates' columns, the headings have to wrap on a small laptop. */
.tables :global(table:has(th:nth-child(7)) :is(th, th *)) { height: auto; white-space: normal; line-height: 1.2; vertical-align: bottom }
.tables :global(table:has(th:nth-child(7)) th button) { padding-block: 0.35rem; text-align: inherit }
.tables :global(table:has(th:nth-child(7)) .place) .link { white-space: nowrap }
