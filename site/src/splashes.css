.trail, .ring, .spray { opacity: 0; transform-box: fill-box; transform-origin: center }

.trail { fill: none; stroke: var(--liquid); animation: dry 0.9s ease-out }
.ring { fill: none; stroke: var(--liquid); stroke-width: 4; animation: ring 0.5s ease-out }
.spray { fill: var(--liquid); stroke: var(--liquid-edge); animation: spray 0.55s ease-out }

.fizz circle {
  fill: var(--juice);
  stroke: #ffffff80;
  stroke-width: 2;
  opacity: 0;
  animation: rise ease-out 3;
}

@keyframes rise { from { opacity: 1; translate: 0 0 } 80% { opacity: 0.9 } }
@keyframes dry { from { opacity: 0.35 } }
@keyframes ring { from { opacity: 1; scale: 0.4 } }
@keyframes spray { from { opacity: 1; translate: 0 0 } 60% { opacity: 1 } }
