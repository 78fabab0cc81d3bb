.timeline { display: block; max-width: 100%; user-select: none }
text { fill: var(--knitter); font-size: 13px; font-weight: 700; text-anchor: middle }
line { stroke: #dba93a; stroke-width: 2.5 }

.lane circle { fill: var(--seam) }
.bead circle { fill: var(--sheet); stroke: var(--knitter); stroke-dasharray: 3 2 }
.bead.taken circle { fill: var(--knitter); stroke: none }
.bead { color: var(--knitter); font-size: 14px }
.bead.taken { color: var(--on-knitter) }
.bead text { fill: currentColor }
