.parts { display: grid; flex: 1; grid-template-rows: auto repeat(4, 1.3fr) repeat(2, 1fr); gap: 4px; max-height: 440px; padding-top: 6px; border-top: 1px solid var(--line) }
header { display: flex; align-items: center; justify-content: space-between; gap: 8px; min-height: 28px }
header p { margin: 0; font-size: 0.82rem; line-height: 1.3; color: var(--faint) }

.part { display: grid; grid-template-columns: 3.4em 40px repeat(2, minmax(0, 1fr)); align-items: stretch; gap: 6px }
.title { align-self: center; font-size: 0.875rem; font-weight: 600; color: var(--job, var(--brass-light)) }
.offer { display: flex; border-radius: 8px; background: oklch(0.31 0.05 var(--hue)) }

.chip { position: relative; display: grid; flex: 1; place-items: center; min-width: 0; min-height: 32px; padding: 3px; border-radius: 8px; font-size: 0.85rem; text-align: center }
.chip:hover { background: #ffffff1c }
.chip[aria-pressed="true"] { background: #ffffff26; box-shadow: inset 0 0 0 2px var(--job, var(--brass-light)) }
.chance { color: var(--faint) }
.chance[aria-pressed="true"] { color: var(--job, var(--brass-light)); background: none; box-shadow: inset 0 0 0 1px currentColor }

.chip:has(.cross) { color: var(--faint); text-decoration: line-through }
.chip:has(.cross) > svg { opacity: 0.6 }
.cross { position: absolute; top: 1px; right: 1px; display: flex; padding: 1px; border-radius: 50%; background: #ffb59e; color: #2a0d05 }
.cross :global(svg) { width: 11px; height: 11px; stroke-width: 4 }

svg { width: 100%; max-width: 38px; height: auto; aspect-ratio: 1 }
path { fill: #d6ac55 }
circle { fill: #fbf7ec; stroke: #2a1d0a; stroke-width: 2.5 }
circle.left { fill: #1c2430; stroke: #fbf7ec }
circle.ruby { fill: var(--ruby); stroke: #fff }
text { fill: #1a1408; font-size: 38px; font-weight: 700; text-anchor: middle; dominant-baseline: central }

@media (width < 560px) {
  .part { grid-template-columns: 3em 28px repeat(2, minmax(0, 1fr)); gap: 3px }
  .chip { min-height: 38px; padding: 1px }
}

@media (forced-colors: active) {
  .chip:has(.cross) > svg { opacity: 1 }
  path { stroke: currentColor; stroke-width: 1px; vector-effect: non-scaling-stroke }
}
