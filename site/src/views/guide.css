.guide { width: min(760px, 100vw - 24px); max-width: none; border: 1px solid var(--line); background: var(--felt) }
header { display: flex; align-items: center; justify-content: space-between }
h2 { font-size: 1.6rem }
h3 { font-size: 1.15rem }
p { margin: 2px 0 0; font-size: 0.92rem; line-height: 1.45 }

.chapters { display: grid; grid-template-columns: repeat(auto-fit, minmax(250px, 1fr)); gap: 16px 28px; padding-bottom: 16px; border-bottom: 1px solid var(--line) }
.guide :global(.shortcuts) { display: grid; grid-template-columns: repeat(auto-fit, minmax(190px, 1fr)); gap: 4px 28px; font-size: 0.875rem }
