.land { position: absolute; inset: 0; width: 100%; height: 100% }
.far { fill: light-dark(#b4ccd6, #2b3c50) }
.snow { fill: light-dark(#fff, #7d8fa6) }
.rock { fill: light-dark(#cfc8bc, #4b4e57) }
.moor { fill: light-dark(#cdd3a0, #3e4d3e) }
.meadow { fill: light-dark(#a9c98d, #2e4634) }

.trail {
  fill: none;
  stroke: light-dark(#fffaf0, #8b957f);
  stroke-width: 2.5;
  stroke-dasharray: 2 9;
  stroke-linecap: round;
  vector-effect: non-scaling-stroke;
}

.pine { position: absolute; fill: light-dark(#4c8160, #1a2e24) }

.bus-stop { position: absolute; left: 1%; bottom: 24%; width: max(2.6%, 1rem) }
.bus-stop circle { fill: #c2402f }
.pole { stroke: light-dark(#555c5e, #a9b0b3); stroke-width: 2 }
.bus { fill: none; stroke: #fff; stroke-width: 1.6; stroke-linejoin: round; stroke-linecap: round }

.figure { display: block; width: 100%; height: auto; overflow: visible; stroke-linecap: round }
.legs { stroke: light-dark(#33393b, #c4c9c6); stroke-width: 2.8 }
.stick { fill: none; stroke: light-dark(#5b4a38, #c8b79f); stroke-width: 1 }
.pack { fill: color-mix(in oklab, currentColor 60%, #111) }
.jacket { fill: currentColor }
.head { fill: #f4e6d0; stroke: rgb(0 0 0 / 0.35); stroke-width: 0.5 }
