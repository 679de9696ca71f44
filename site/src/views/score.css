.score { grid-column: 1 / -1; display: grid; grid-template-columns: auto minmax(0, 1fr); gap: 14px; padding: 6px 0 6px 14px }

ul { margin: 18px 0 0; padding: 0; list-style: none }
li { display: grid; grid-template-columns: 23px 3em 13.2em 3.6em; align-items: center; gap: 7px; height: 27px; margin: 0; font-size: 0.85rem; white-space: nowrap }
b { display: grid; place-items: center; height: 23px; border-radius: 50%; background: var(--job); color: #14100a; font-size: 0.8rem }
.job { color: var(--job); font-weight: 600 }
.rate { color: var(--faint) }
.total { text-align: right; font-variant-numeric: tabular-nums }

svg { width: 100%; mask-image: linear-gradient(90deg, transparent, #000 80px, #000 calc(100% - 50px), transparent) }
line { stroke: var(--line) }
text { fill: var(--faint); font-size: 11px; text-anchor: middle }
.playhead { fill: #f0d89622; stroke: #f0d89655 }
.mark { fill: var(--job) }
.mark.ruby { fill: var(--ruby); stroke: var(--job); stroke-width: 1.5 }
.flourish { stroke: var(--ruby); stroke-width: 21; stroke-linecap: round; opacity: 0.45 }
.flourish-tick { fill: #ff9db1; font-weight: 700 }

@media (width < 720px) {
  .score { gap: 4px }
  li { grid-template-columns: 23px 3em }
  .rate, .total { display: none }
}

@media (forced-colors: active) {
  text, .flourish-tick { fill: currentColor }
  .playhead, .mark, .mark.ruby { stroke: currentColor; stroke-width: 1.5 }
}
