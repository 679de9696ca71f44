.care { display: grid; grid-template-columns: auto 1fr auto; align-items: center; gap: 6px 10px; font-size: 0.875rem }
.gauge { height: 8px; border-radius: 4px; background: #0007; box-shadow: 0 0 0 1px var(--line); overflow: hidden }
.gauge > div { height: 100%; border-radius: inherit; background: var(--brass); transition: width 0.5s ease-out }
.spring > div { background: #8fb8e8 }

@media (forced-colors: active) {
  .gauge { height: 10px; border: 1px solid CanvasText }
  .gauge > div { forced-color-adjust: none; background: CanvasText }
}
