text { font-weight: 700; text-anchor: middle }

.ruler rect { fill: #e9b97f }
.ruler path { stroke: #6b4420; stroke-width: 1.5 }
.ruler text { fill: #6b4420; font-size: 15px }

.pipette { fill: var(--liquid); stroke: var(--board); stroke-width: 2.5; stroke-linejoin: round }
.collar { fill: #f6eefc }

.bulb { transform-origin: 0 46px; transition: scale 0.15s }
.bulb.squeezed { scale: 0.7 1 }
.bulb path { fill: #c93c30 }
.bulb text { fill: #fff; font-size: 21px }

.hanging { transform-origin: 0 97px; animation: swell 0.35s ease-out }
.neck { fill: var(--liquid) }

.cue { fill: none; stroke: #fff; stroke-width: 4; stroke-linecap: round; stroke-linejoin: round; opacity: 0.75 }
.cue path { animation: beckon 0.8s ease-in-out 12 alternate }
.leftward { --beckon: -10px }
.rightward { --beckon: 10px }

.droplet { fill: var(--liquid) }
.droplet .glint { fill: #fff; opacity: 0.8 }
.droplet text { fill: #2b2040 }

.streams path { fill: none; stroke: var(--liquid); stroke-linecap: round; opacity: 0.85 }
.streams circle { fill: var(--board); stroke: var(--liquid); stroke-width: 2 }
.streams text { fill: var(--liquid) }

.forecast rect { fill: var(--juice); stroke: #fff; stroke-width: 2.5 }
.forecast text { fill: var(--on-juice); font-size: 23px }

@keyframes swell { from { scale: 0 } }
@keyframes beckon { to { translate: var(--beckon) 0 } }
