.forecast { display: flex; flex-direction: column; gap: 6px; padding-block: 10px 12px }
header { display: flex; flex-wrap: wrap; align-items: baseline; justify-content: space-between; gap: 0 12px }
h2 { font-size: 1.25rem }
p { margin: 0; font-size: 0.82rem; line-height: 1.3; color: var(--faint) }
p b, .open { font-size: 0.9rem; font-weight: 500; color: var(--foreground) }

ul { display: flex; flex-wrap: wrap; gap: 4px; margin: 0; padding: 0; list-style: none }
li { display: flex; align-items: center; gap: 5px; margin: 0; padding: 0 8px; border-radius: 10px; background: #0004; font-size: 0.8rem; line-height: 1.6; color: var(--faint) }
li b { font-weight: 600; color: var(--foreground) }
li span { display: flex }
li :global(svg), .legend :global(svg) { display: inline; width: 11px; height: 11px; vertical-align: -1px; color: #ff9db1; fill: currentColor }

.promise { display: grid; grid-template-columns: 84px minmax(0, 1fr); gap: 4px 12px; margin-top: auto }
.sample { --nib: 14; grid-row: span 2; height: 84px; border-radius: 8px; background: var(--paper) }
.blank { border: 1px dashed var(--line); background: none }
.walk { align-self: end }

@media (forced-colors: active) { li :global(svg), .legend :global(svg) { color: inherit } }
