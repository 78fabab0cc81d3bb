.map { flex: 4 1 9rem; max-width: 15rem; margin: 0 auto }
.map > svg { display: block; width: 100%; max-height: 16rem }
figcaption { margin-top: 0.2rem; font-size: 0.75rem; line-height: 1.3; text-align: center }

.axis { color: var(--knitter); font-size: 16px }
.board { fill: var(--paper); stroke: var(--seam) }
.peg { fill: #a8916e }
.fence { rx: 7px; fill: var(--knitter); fill-opacity: 0.28; stroke: var(--knitter) }
.goal { fill: none; stroke: var(--good); stroke-width: 2 }
.route { fill: none; stroke: #dba93a; stroke-width: 4; stroke-linecap: round; stroke-linejoin: round }
.here { fill: #f2c14e; stroke: #a66f1d; stroke-width: 1.5 }
