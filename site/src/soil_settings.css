small.setting { display: flex; align-items: end; gap: 0.35rem }
small.setting span + span { flex: none; width: 4.4rem; text-align: right }
.soil { gap: 0.35rem }
.soil label { display: flex; flex: 1; align-items: center; gap: 0.35rem; min-width: 0; font-weight: 400; line-height: 1.15 }
.soil .swatch { margin: 0 }
.soil-name { overflow-wrap: anywhere }
.soil small { font-variant-numeric: tabular-nums }
.setting.soil .input { width: 4.4rem; padding: 0 0.35rem; gap: 0.15rem }
p { margin: 0.2rem 0 0.35rem; font-size: 0.78rem }
