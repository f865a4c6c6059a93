.loading { width: min(36rem, 100vw - 2rem); max-width: none }
.empty { gap: 0.4rem; padding: 1.1rem; border: 1.5px dashed var(--border); border-radius: 8px }
textarea { min-height: 8.5rem; max-height: 12rem; font: 0.85rem/1.5 ui-monospace, monospace }
footer .ghost { margin-right: auto }
