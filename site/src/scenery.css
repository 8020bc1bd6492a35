.sky-high { stop-color: light-dark(#9fd0e4, #25335a) }
.sky-low { stop-color: light-dark(#fde9c0, #c98763) }
.sun { fill: #fff3c4 }
.peak { fill: light-dark(#9aabc4, #575d85) }
.snow { fill: light-dark(#fff, #d5cfe4) }
.meadow { fill: light-dark(#a9c77d, #55724a) }
.fir { fill: #3f6f4c }
.rock { fill: light-dark(#8d7964, #67574a) }
.pebble { stroke: #0002; stroke-width: 7; stroke-linecap: round }
.turf { fill: none; stroke: light-dark(#76a650, #4f7a3c); stroke-width: 12; stroke-linecap: round }

.legs { fill: none; stroke: #5b3d28; stroke-width: 3; stroke-linecap: round }
.hide { fill: #fffaf0 }
.patch { fill: #9a5a2e }
.muzzle { fill: #f0b9a6 }

.vault { fill: #3b2e2b; stroke: #55443a; stroke-width: 8 }
.mortar { fill: none; stroke: #0000002b; stroke-width: 2 }
.cord { stroke: #191210; stroke-width: 2 }
.bulb { fill: #ffe9a8 }
.shade { fill: #b9773a }
.rail { stroke: #a9adb0; stroke-width: 4 }
.sleepers { stroke: #2f2018; stroke-width: 7; stroke-dasharray: 14 11 }

.opening { fill: #f5dca6 }
.posts { fill: none; stroke: #7a5230; stroke-width: 7 }
.belt { fill: #4a4f55 }
.rollers { stroke: #b8bec4; stroke-width: 6; stroke-linecap: round; stroke-dasharray: 0 16 }
.pipe { fill: none; stroke: #8d979d; stroke-width: 24; stroke-linecap: round }
.mouth { fill: #14100e; stroke: #b4bdc2; stroke-width: 3 }
.slide { fill: #b4bdc2 }
.sign { fill: #f3e2bb; stroke: #7a5230; stroke-width: 2 }
.stencil { fill: var(--ink); font-size: 11.5px; font-weight: 700; letter-spacing: 1.5px; text-anchor: middle }
