.hatchery { display: grid; grid-template: auto 1fr / minmax(0, 530px) minmax(280px, 2fr) minmax(0, 3fr); gap: var(--gutter); min-height: calc(var(--stage) + 152px) }
.hatchery > :global(.clutch) { grid-column: 2 / -1 }
.pairing { display: flex; flex-direction: column; grid-row: span 2; align-self: start; gap: 12px; min-height: calc(var(--stage) + 152px) }

.couple { display: grid; grid-template-columns: repeat(2, minmax(0, 1fr)); gap: 20px }
.parent { display: grid; grid-template-columns: repeat(2, minmax(0, 1fr)); align-items: center; gap: 6px }
.parent label { grid-column: 1 / -1; display: flex; align-items: center; gap: 10px; color: var(--faint) }
.parent select { flex: 1; min-width: 0; font: 1.1rem var(--font-heading); color: var(--brass-light) }
.portrait { height: 140px }
.sample { --nib: 11; aspect-ratio: 1; border-radius: 8px; background: var(--paper) }

/* It stays in sight on a short screen, and the parts scroll under it. */
footer { position: sticky; bottom: 0; display: flex; align-items: center; gap: 8px 12px; min-height: 52px; margin: auto 0 -6px; padding-block: 6px; background: var(--felt); box-shadow: 0 -6px 6px var(--felt) }
.pairing :global(.chip) { scroll-margin-bottom: 7rem }
footer button { flex: none }
.verdict { flex: 1; margin: 0; font-size: 0.82rem; line-height: 1.3; color: var(--faint) }
.verdict.refused { color: #ffb59e }

@media (width < 1100px) {
  .hatchery { display: flex; flex-direction: column }
  .hatchery > :global(.aim) { order: -1 }
  .pairing { align-self: stretch; min-height: 0 }
}

@media (height < 760px) {
  .pairing { min-height: 0 }
  .portrait { height: 80px }
  .sample { justify-self: center; max-width: 80px }
}

@media (width < 560px) {
  .couple { gap: 12px }
  .parent label { flex-direction: column; align-items: stretch; gap: 2px }
  .portrait { height: 96px }
  footer { flex-wrap: wrap }
  .verdict { flex-basis: 100%; order: -1 }
}
