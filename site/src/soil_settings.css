small.setting { display: flex; white-space: nowrap }
.soil label { display: flex; flex: 1; align-items: center; gap: 0.35rem; min-width: 0; font-weight: 400 }
.soil .swatch { margin: 0 }
.soil-name { overflow-wrap: anywhere }
.soil small { margin-left: auto; white-space: nowrap; font-variant-numeric: tabular-nums }
.setting.soil .input { width: 4.4rem }
