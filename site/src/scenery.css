.backboard { fill: var(--board) }
.hole { fill: #000; opacity: 0.4 }
.funnel, .shelf { fill: var(--wood) }

.shadow { fill: #000; opacity: 0.4 }
.dowel { fill: #e9b97f }
.grain { fill: none; stroke: var(--wood); stroke-width: 1.5 }

.glass { fill: light-dark(#ffffffb0, #ffffff14) }
.outline { fill: none; stroke: light-dark(#9b8fa8, #b6abc6); stroke-width: 3; stroke-linecap: round }
.shine { stroke: #fff; stroke-width: 4; stroke-linecap: round; opacity: 0.35 }

.juice { fill: var(--juice); transition: fill 0.5s, translate 0.5s }
.surface { fill: #fff; opacity: 0.3 }

.balance { fill: var(--on-juice); font-size: 27px; font-weight: 700; text-anchor: middle }
