.scarf { display: flex; align-items: center; gap: 0.5rem; min-width: 0 }
.scarf svg { min-width: 0 }
.fringe { stroke: #c2a574; stroke-width: 2; stroke-linecap: round }

.loose-scarf { display: flex; align-items: center; justify-content: space-between; gap: 0.5rem }
.loose-scarf > div { display: flex; flex-wrap: wrap; gap: 4px }
.loose-scarf svg { height: 2.2rem; border-radius: 3px }
.ringed { outline: 3px solid var(--bad); outline-offset: 1px }

.final-count {
  display: grid;
  flex: none;
  padding: 3px 7px;
  border: 1px solid #85694f;
  border-radius: 7px;
  background: #3c2e26;
  color: #fff6e4;
  line-height: 1.05;
  text-align: center;
}

.final-count small { color: #e3d0b2; font-size: 0.65rem; line-height: 1 }
.final-count b { font-size: 1.1rem }

.yarn-0 { --yarn: #b79ad8 }
.yarn-1 { --yarn: #f0a3b8 }
.yarn-2 { --yarn: #9cc47f }
.yarn-3 { --yarn: #ef8f5e }
.yarn-4 { --yarn: #f2c14e }
.yarn-5 { --yarn: #7fb4dd }

.wool { fill: var(--yarn) }
.label { fill: var(--sheet) }
.patch circle { fill: var(--knitter) }
.patch text { font-weight: 700; text-anchor: middle }
.initial { fill: var(--on-knitter); font-size: 10px }
.row-number { fill: var(--foreground); font-size: 13px }

.stitches { position: absolute; width: 0; height: 0 }
.stitches path { fill: none; stroke-linecap: round }
.shade { stroke: rgb(60 30 10 / 0.28); stroke-width: 1.1 }
.shine { stroke: rgb(255 255 255 / 0.35); stroke-width: 1.2 }
