.aim { display: flex; flex-direction: column; gap: 6px; padding-block: 10px 12px }
h2 { font-size: 1.25rem }

.choices { display: grid; grid-template-columns: repeat(2, minmax(0, 1fr)); gap: 8px }
select { scroll-margin-block: 7rem 12rem }
label { gap: 2px; font-size: 0.82rem; font-weight: 400; color: var(--faint) }

p { margin: 0; font-size: 0.82rem; line-height: 1.3; color: var(--faint) }
.none b { display: block; font-size: 0.9rem; font-weight: 500; color: #ffb59e }

ul { max-height: 128px; margin: 0 -4px; padding: 4px; overflow-y: auto; list-style: none }
li { margin: 0 }
button { display: flex; justify-content: space-between; gap: 8px; width: 100%; padding: 4px 8px; border-radius: 6px; font-size: 0.875rem; line-height: 1.4 }
button:hover { background: #ffffff1c }
button[aria-current="true"] { background: #ffffff1c; box-shadow: inset 0 0 0 1px var(--brass-light); color: var(--brass-light) }
button span { font-variant-numeric: tabular-nums; color: var(--faint) }

@media (forced-colors: active) { button span { color: inherit } }
