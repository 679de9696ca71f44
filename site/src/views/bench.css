.bench {
  display: grid;
  grid-template-columns: minmax(0, 11fr) minmax(0, 9fr) minmax(280px, 7fr);
  gap: var(--gutter);
}

.under-glass {
  position: relative;
  height: var(--stage);
  padding: 8px 2px;
  overflow: hidden;
  background: radial-gradient(circle at 50% 45%, #23443c, #10221e 75%);
}

.counter { position: absolute; top: 10px; left: 14px; margin: 0; font-size: 0.75rem; color: var(--faint) }
.counter b { display: block; font: 1.4rem/1.1 var(--font-heading); font-variant-numeric: lining-nums tabular-nums; color: var(--brass-light) }

.tracing {
  position: relative;
  height: var(--stage);
  overflow: hidden;
  border-radius: 12px;
  background: radial-gradient(circle, var(--paper) 55%, #e2d4ae);
}

/* On a short screen the notes beside them are taller than the stage. */
.under-glass, .tracing { min-height: 100% }

.tracing :global(.zoomable-frame) { background: none }

.fanfare {
  position: absolute;
  bottom: 10px;
  left: 50%;
  margin: 0;
  padding: 3px 14px;
  translate: -50%;
  border-radius: 20px;
  background: #a80f31;
  color: #fff;
  font: italic 1.05rem var(--font-heading);
  font-variant-numeric: lining-nums tabular-nums;
  white-space: nowrap;
}

@media (width < 1000px) {
  .bench { grid-template-columns: repeat(2, minmax(0, 1fr)) }
  .bench > :global(.notes) { grid-column: 1 / -1; order: 1 }
  .under-glass, .tracing { height: min(var(--stage), 56vw) }
}

@media (width < 600px) {
  .bench { grid-template-columns: minmax(0, 1fr) }
  .under-glass, .tracing { height: min(var(--stage), 94vw) }
}
