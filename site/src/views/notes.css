.notes { display: flex; flex-direction: column; justify-content: space-between; gap: 9px; padding-block: 12px }
header { display: grid; grid-template-columns: 1fr auto auto; align-items: center; gap: 2px 4px }
.pedigree { grid-column: 1 / -1 }
h2 { font-size: 1.7rem; line-height: 1.1 }
h3 { font-size: 1.25rem; line-height: 1.2 }
h3 small { margin-right: 6px; font: 0.7rem var(--font-sans); letter-spacing: 0.08em; text-transform: uppercase; color: var(--faint) }
p { margin: 0; font-size: 0.875rem; line-height: 1.4 }

.note { display: grid; justify-items: start; gap: 5px; padding-top: 9px; border-top: 1px solid var(--line) }
.note > :global(.care) { width: 100% }
.flourish h3 { color: #ff9db1 }
.pedigree, .condition, .countdown { font-size: 0.82rem; color: var(--faint) }
.countdown, .condition { font-variant-numeric: tabular-nums }

/* There's room for the longer note, so that a move leaves its button under the pointer. */
.outlook { display: grid; justify-items: start; align-content: start; gap: 5px; min-height: calc(1.5rem + 5px + 4 * 1.4 * 0.875rem) }
.rubies { display: flex; flex-wrap: wrap; gap: 5px }
.rubies button { padding-inline: 8px }
