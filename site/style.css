@import "stet/look";

@palette { color: #22685c; gray: warm }

:root {
  --font-size: 15px;
  --font-heading: "Iowan Old Style", "Palatino Linotype", Palatino, Georgia, serif;

  --desk: light-dark(#f1ece2, #171513);
  --paper: light-dark(#fffdf9, #211e1b);
  --background: var(--paper);

  /* Each color means one thing, in the figures, the drawing and the tables alike. */
  --hauled: light-dark(#23867a, #4fbfae);
  --bought: light-dark(#c93d1c, #ff8462);
  --surplus: light-dark(#6f5bb0, #ad9bee);
  --unsuitable: light-dark(#4a3f3a, #a89a92);
  --stripped: light-dark(#a8508a, #e393c6);
  --water: light-dark(#2470b8, #6db3f2);
}

.tone-hauled, .tone-placed { --tone: var(--hauled) }
.tone-bought { --tone: var(--bought) }
.tone-surplus { --tone: var(--surplus) }
.tone-unsuitable { --tone: var(--unsuitable) }
.tone-stripped { --tone: var(--stripped) }

.soil-rock { --tone: #8e97a3 }
.soil-gravel { --tone: #b9b092 }
.soil-till { --tone: #c39a45 }
.soil-sand { --tone: #ecc95e }
.soil-clay { --tone: #b98468 }
.soil-silt { --tone: #a9b077 }
.soil-topsoil { --tone: #7f7a4a }
.soil-peat { --tone: #83624b }
.soil-other { --tone: #c9a3b4 }

/* Neighboring layers are light and dark by turns, so that thin ones can be told apart. */
.layer-0 { --tone: light-dark(#46597a, #6f87b3) }
.layer-1 { --tone: #a7c0e4 }
.layer-2 { --tone: #5f8296 }
.layer-3 { --tone: #c3dde3 }
.layer-4 { --tone: #6d7480 }
.layer-5 { --tone: #cdd0d8 }

.swatch { display: inline-block; flex: none; width: 0.7em; height: 0.7em; margin-right: 0.4em; border-radius: 2px; background: var(--tone) }

html, body { background: var(--desk) }

.page { max-width: 110rem; margin: 0 auto; padding: 0 1.25rem 2rem }

.masthead { display: flex; flex-wrap: wrap; align-items: center; gap: 0.5rem 0.75rem; padding: 0.75rem 0 }
.masthead > svg { width: 1.9rem; height: 1.9rem; color: var(--primary-text) }
.masthead hgroup { display: flex; flex: 1 1 14rem; flex-wrap: wrap; align-items: baseline; gap: 0 1rem; min-width: 0 }
.masthead h1 { margin: 0; font-size: 1.45rem }
.masthead p { margin: 0; color: var(--muted-foreground); overflow-wrap: anywhere }

.page > .alert { margin: 0 0 1rem }

.commands { display: flex; flex-wrap: wrap; gap: 0.35rem }

main { display: grid; grid-template-columns: minmax(0, 1fr) 18.5rem; grid-template-rows: auto 1fr; align-items: start; gap: 1rem }

.settings { grid-area: 1 / 2 / span 2 }
.settings section { padding: 0.85rem 1rem }
.settings section + section { border-top: 1px solid var(--border) }
.settings h2 { margin: 0 0 0.4rem; font: 600 0.75rem var(--font-sans); letter-spacing: 0.06em; text-transform: uppercase; color: var(--muted-foreground) }
.settings small { display: block; font-size: 0.78rem; line-height: 1.35; color: var(--muted-foreground) }
.setting { display: flex; align-items: center; justify-content: space-between; gap: 0.5rem; font-weight: 400 }
.setting + .setting { margin-top: 0.35rem }
.settings .input { flex: none; gap: 0.25rem; width: 6rem; padding: 0 0.5rem }
.settings .input span { margin: 0; padding: 0; color: var(--muted-foreground) }
.settings .input input { padding: 0; width: 100%; min-width: 0; text-align: right; font-variant-numeric: tabular-nums }
.input:has(:invalid) { border-color: var(--destructive) }

.sheet { min-width: 0; background: var(--paper); border: 1px solid var(--border); border-radius: 10px }

@media (max-width: 72rem) {
  main { grid-template-columns: minmax(0, 1fr) }
  .settings { grid-area: auto; columns: 17rem }
  .settings section { break-inside: avoid }
  .settings section + section { border-top: 0 }
}

@media (max-width: 56rem) {
  .page { padding: 0 0.5rem 1rem }
}
