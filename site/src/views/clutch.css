.clutch { display: flex; flex-direction: column; gap: 6px; scroll-margin: 12px }
ul { display: grid; flex: 1; grid-template-columns: repeat(3, minmax(0, 1fr)); gap: var(--gutter); margin: 0; padding: 0; list-style: none }
li { display: flex; flex-direction: column; gap: 6px; margin: 0; padding: 8px 14px 12px; overflow: hidden }
h2 { font-size: 1.35rem; text-align: center }
p { margin: 0 }
.report { font-size: 0.82rem; line-height: 1.3; color: var(--faint); text-align: center }

.cradle { position: relative; height: calc(var(--stage) / 2 - 62px) }
.newborn { height: 100%; animation: emerge 0.5s calc(var(--delay) + 0.45s) backwards ease-out }
.sample { --nib: 8; position: relative; height: calc(var(--stage) / 2 - 58px); border-radius: 8px; background: var(--paper) }
.sample :global(.ink) { animation: trace 2.4s calc(var(--delay) + 0.6s) backwards linear }
.news { position: absolute; top: -9px; left: 50%; padding: 0 8px; translate: -50%; border-radius: 10px; background: #a80f31; color: #fff; font-size: 0.72rem; line-height: 1.6; white-space: nowrap }

.habits { font-size: 0.82rem; line-height: 1.25; color: var(--faint); text-align: center }
.habits b { display: block; font: 1.15rem var(--font-heading); color: var(--brass-light) }

dl { display: grid; grid-template-columns: auto minmax(0, 1fr); gap: 0 10px; margin: 0 0 auto; font-size: 0.8rem; line-height: 1.4 }
dt { color: var(--job, var(--brass-light)); font-size: inherit; font-weight: 600 }
dd { margin: 0; color: var(--faint) }

.egg {
  display: block;
  width: 84px;
  height: 110px;
  border-radius: 50% / 60% 60% 40% 40%;
  background: radial-gradient(circle at 35% 28%, #fff3c9, #d6ac55 45%, #7a581e);
}

.cradle .egg { position: absolute; inset: 0; margin: auto; opacity: 0; animation: crack 1s var(--delay) backwards ease-in }
.egg.top { --away: -50px; --tilt: -35deg; clip-path: polygon(0 0, 100% 0, 100% 52%, 80% 44%, 60% 56%, 40% 44%, 20% 56%, 0 48%) }
.egg.bottom { --away: 50px; --tilt: 15deg; clip-path: polygon(0 47%, 20% 55%, 40% 43%, 60% 55%, 80% 43%, 100% 51%, 100% 100%, 0 100%) }

.waiting { display: grid; flex: 1; place-content: center; justify-items: center; gap: 12px; padding: 40px 24px; text-align: center }
.waiting p { max-width: 26em; color: var(--faint) }
.eggs { display: flex; gap: 8px; margin-bottom: 8px }
.eggs .egg:first-child { rotate: -14deg; scale: 0.85 }
.eggs .egg:last-child { rotate: 12deg; scale: 0.9 }

@keyframes emerge { from { opacity: 0; scale: 0.3 } }
@keyframes trace { from { stroke-dashoffset: var(--paces) } }

@keyframes crack {
  0% { opacity: 1 }
  15% { rotate: -7deg }
  30% { rotate: 7deg }
  45% { opacity: 1; rotate: 0deg; translate: 0 0 }
  100% { opacity: 0; rotate: var(--tilt); translate: 0 var(--away) }
}

@media (prefers-reduced-motion: reduce) {
  .newborn, .cradle .egg, .sample :global(.ink) { animation: none }
}

@media (width < 640px) {
  ul { grid-template-columns: minmax(0, 1fr) }
  li { display: grid; grid-template-columns: repeat(2, minmax(0, 1fr)); align-items: center }
  li > h2, li > button, .habits, dl { grid-column: 1 / -1 }
  dl { justify-self: center }
}
