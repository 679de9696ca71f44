.aim { display: flex; flex-direction: column; gap: 6px; padding-block: 10px 12px }
h2 { font-size: 1.25rem }

.choices { display: grid; grid-template-columns: repeat(2, minmax(0, 1fr)); gap: 8px }
label { gap: 2px; font-size: 0.82rem; font-weight: 400; color: var(--faint) }
