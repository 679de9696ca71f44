.paints { position: absolute; width: 0; height: 0 }

.beetle {
  --enamel: oklch(0.58 0.135 var(--hue));
  --edge: #3a2a10;
  stroke-linecap: round;
  stroke-linejoin: round;
}

.enamel, .case { fill: var(--enamel); stroke: var(--brass); stroke-width: 6 }
.sheen { fill: url(#gloss) }
.rim { fill: none; stroke: var(--edge); stroke-width: 12 }
.inlay { fill: none; stroke: var(--brass-light); stroke-width: 12; stroke-dasharray: 0 44 }
.key path { fill: #e8c873; fill-rule: evenodd; stroke: var(--edge); stroke-width: 3 }
.plate { fill: oklch(0.2 0.03 var(--hue)); stroke: var(--brass); stroke-width: 5 }
.rivet, .thigh { fill: url(#brass); stroke: var(--edge); stroke-width: 3 }
.shin, .antenna { fill: none; stroke: #b08a3c; stroke-width: 15 }
.antenna { stroke-width: 11 }
.skull { fill: oklch(0.34 0.07 var(--hue)); stroke: var(--brass); stroke-width: 5 }
.socket { fill: #2a1d0a; stroke: var(--brass); stroke-width: 5 }
.iris { fill: #ffd977 }
.pupil { fill: #2a1d0a }
.wing { stroke: #d9b866; stroke-width: 4 }
.spark { fill: #ffcb47 }

.glass .case { fill: oklch(0.8 0.1 var(--hue) / 0.09); stroke: rgb(255 255 255 / 0.22); stroke-width: 2 }
.glass .wing-case .sheen { opacity: 0.3 }
.glass .rim { stroke: var(--enamel); stroke-width: 15 }
.glass .inlay { stroke: none }
.glass .shin { stroke-width: 10 }
.glass .antenna { stroke-width: 7 }
