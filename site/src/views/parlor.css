/* The room is half as high as it's wide, and has to fit the screen under a watched theory's heading. */
.parlor {
  display: block;
  width: min(100%, 2 * (100svh - 4.5rem));
  margin-inline: auto;
  border-radius: 10px;
  scroll-margin: 0.5rem;
  user-select: none;
}

text { font-weight: 700; text-anchor: middle }

.wall { fill: light-dark(#f3e0c3, #4a3a3c) }
.wallpaper { fill: light-dark(#efd8b6, #504041) }
.floor { fill: light-dark(#c79a6b, #4f3826) }
.wood { fill: #8a5a33 }
.rug { fill: light-dark(#8d6080, #64435b) }
.rug-braid { fill: none; stroke: #d9b9c9; stroke-width: 2; stroke-dasharray: 6 5 }

.brass { fill: #c99b3f; stroke: #8a6420; stroke-width: 1.5 }
.dial { fill: #3c2e26 }
.counter text { fill: #fff6e4; font-size: 26px }

.cozy { fill: #b79ad8 }
.cozy rect { fill: #fffdf8 }
.cozy text { fill: #33261f; font-size: 12px }
.curtain { fill: #cf7355; stroke: #ad573c; stroke-width: 2; transform-origin: 76px 0 }

/* The covers come off slowly. They go back at once, since what was under them has gone. */
.unveiled .cozy { translate: 0 -80px; transition: translate 0.6s ease-in }
.unveiled .curtain { scale: 0.26 1; transition: scale 0.6s ease-in-out }

.fringe { stroke: #b08d55; stroke-width: 3; stroke-linecap: round }

.thought { fill: var(--sheet) }
.remembered { fill: var(--knitter); font-size: 27px }
.intention { fill: var(--foreground); font-size: 11.5px; font-weight: 400 }

.strand { fill: none; stroke: #f2c14e; stroke-width: 2.5; stroke-linecap: round }
.ball { fill: #f2c14e; transition: rotate 0.4s }
.ball path { fill: none; stroke: #c4832c; stroke-width: 2; stroke-linecap: round }
