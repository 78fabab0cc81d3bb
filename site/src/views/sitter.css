.by-alba { --wool: #b23a55; --skin: #c98d66; --hair: #ece7e2; --chair: #d9a441 }
.by-basil { --wool: #1c6f78; --skin: #f3c9a6; --hair: #c9773d; --chair: #8fa672 }

path { stroke-linecap: round; stroke-linejoin: round }

.chair { fill: var(--chair) }
.cushion { fill: color-mix(in srgb, var(--chair), black 12%); stroke: rgb(0 0 0 / 0.1) }
.chair-legs { stroke: #5c3d26; stroke-width: 9 }
.legs { stroke: #4b4353; stroke-width: 24 }
.sweater { fill: var(--wool) }
.sleeves { fill: none; stroke: color-mix(in srgb, var(--wool), black 18%); stroke-width: 17 }
.yoke { fill: none; stroke: #fbeed7; stroke-width: 2.5 }
.needles { stroke: #f5dfae; stroke-width: 3 }
.skin { fill: var(--skin) }
.hair { fill: var(--hair); stroke: rgb(0 0 0 / 0.18) }
.glasses { fill: rgb(255 255 255 / 0.3); stroke: #5c3d26; stroke-width: 1.5 }
.brim { fill: none; stroke: #fbeed7; stroke-width: 8 }
.bobble { fill: #f2c14e }
.cheek { fill: rgb(222 84 84 / 0.3) }
.eyes, .mouth { fill: none; stroke: #33261f; stroke-width: 2.4 }

.hands { transform-origin: 0 -100px }
.clicking { animation: click 0.2s 2 }

@keyframes click {
  25% { rotate: -6deg }
  75% { rotate: 6deg }
}
