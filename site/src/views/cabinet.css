header { display: flex; flex-wrap: wrap; align-items: baseline; gap: 0 16px; margin: 2px 2px 10px }
h2 { font-size: 1.5rem }
h3 { font-size: 1.1rem; color: #d5ddd6 }
p { margin: 0; font-size: 0.82rem; line-height: 1.3; color: var(--faint) }
header p { font-size: 0.9rem }

ul { display: grid; grid-template-columns: repeat(5, minmax(0, 1fr)); gap: var(--gutter); margin: 0; padding: 0; list-style: none }
li.panel { display: flex; flex-direction: column; gap: 4px; margin: 0; padding: 8px 8px 10px; text-align: center }

.mount { --nib: 11; display: grid; grid-template-rows: minmax(0, 1fr); place-items: center; height: calc(var(--stage) / 3 - 68px); min-height: 100px; border-radius: 7px; background: #0003; color: #6f8a80 }
@media not (forced-colors: active) { .mount :global(.pencil) { stroke: #6f8a80; opacity: 0.8 } }
.mount > :global(svg:not(.paper)) { width: 52px; height: 52px; stroke-width: 0.7 }

li > button { align-self: center; margin-top: auto }

li.filled { border-color: var(--brass) }
.filled .mount { background: var(--paper) }
.filled h3 { color: var(--brass-light) }

@media (width < 1000px) { ul { grid-template-columns: repeat(3, minmax(0, 1fr)) } }
@media (width < 520px) { ul { grid-template-columns: repeat(2, minmax(0, 1fr)) } }
