.glass-back { display: block; width: 100%; height: 100%; overflow: visible }

.teeth, .barrel { fill: url(#brass); fill-rule: evenodd; stroke: #3a2a10; stroke-width: 2 }
.job-turn .teeth, .job-wings .teeth { fill: url(#copper) }
.barrel { fill: #aab4ba }
.drum { fill: #141a20 }
.coil { fill: none; stroke: #8fb8e8; stroke-width: 2.5 }

.peg { fill: #fbf7ec; stroke: #2a1d0a; stroke-width: 3 }
.peg.left { fill: #1c2430; stroke: #fbf7ec }
.peg.ruby { fill: var(--ruby); stroke: #4a0412 }

.arm { stroke: var(--job); stroke-width: 9; filter: brightness(0.85) }
.catch { fill: none; stroke: var(--job); stroke-width: 6 }
.tripped .catch { stroke: #fff; stroke-width: 9 }
:global(.blurred) .tripped .catch { stroke: var(--job); stroke-width: 6 }
.cap { fill: var(--job); stroke: #1a1408; stroke-width: 3 }
text { fill: #14100a; stroke: none; font-family: var(--font-sans); font-weight: 700; text-anchor: middle; dominant-baseline: central }

.thread { fill: none; stroke: #ffe9a8; stroke-width: 4; stroke-dasharray: 0 13; opacity: 0.7 }
.beam { stroke: #ff6b88; stroke-width: 6; filter: drop-shadow(0 0 10px var(--ruby)) }
