.help { width: min(38rem, 100vw - 2rem); max-width: none }
h2 { outline: none }
h3 { margin: 1rem 0 0; font: 600 0.95rem var(--font-sans) }
p { margin: 0.3rem 0 0 }
