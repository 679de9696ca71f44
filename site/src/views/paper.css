.paper { display: block; width: 100%; height: 100% }

.pencil, .ink { fill: none; stroke-linejoin: round; stroke-width: var(--nib, 5) }
.pencil { stroke: #6b5d3f; opacity: 0.2 }
.ink { stroke: oklch(0.42 0.13 var(--hue)) }

.star { fill: var(--ruby); stroke: var(--paper); stroke-width: 3 }
.star.foretold { fill: var(--paper); stroke: var(--ruby); stroke-width: 5; stroke-linejoin: round }

/* In high contrast the sheet is gone, so both lines take the color of text, and ink is the thicker. */
@media (forced-colors: active) {
  .paper { --paper: Canvas }
  .pencil { stroke: currentColor; stroke-width: 1px; vector-effect: non-scaling-stroke; opacity: 1 }
  .ink { stroke: currentColor; stroke-width: calc(2 * var(--nib, 5)) }
}
