.tray {
  display: grid;
  grid-template-columns: repeat(10, minmax(92px, 1fr));
  gap: 7px;
  margin: 0;
  padding: 8px;
  overflow-x: auto;
  list-style: none;
  border-radius: 12px;
  background: linear-gradient(#4a2f1a, #35200f);
  box-shadow: inset 0 1px #ffffff22, 0 2px 8px #0008;
}

.tray > li { margin: 0 }
.vacant { border-radius: 6px; background: #24150a; box-shadow: inset 0 2px 6px #000a }

.compartment {
  --nib: 15;
  position: relative;
  display: block;
  width: 100%;
  padding: 0;
  overflow: hidden;
  border-radius: 6px;
  background: #d9ceb2;
  color: #33260f;
  text-align: center;
}

.compartment:hover { background: var(--paper) }
.compartment[aria-pressed="true"] { background: var(--paper); box-shadow: 0 0 0 3px var(--brass) }

.floor { display: block; height: 76px; padding-top: 6px }
.floor :global(svg) { overflow: visible }
.name { display: block; padding: 0 4px 2px; overflow: hidden; font: 600 0.85rem/1.3 var(--font-heading); text-overflow: ellipsis; white-space: nowrap }
.need { position: absolute; top: 3px; right: 3px; padding: 0 6px; border-radius: 8px; background: #8f2a17; color: #fff; font-size: 0.7rem; line-height: 1.5 }
.role { position: absolute; bottom: 21px; left: 3px; padding: 0 6px; border-radius: 8px; background: #33260f; color: var(--brass-light); font-size: 0.7rem; line-height: 1.5 }

.stray { display: flex; flex-direction: column; align-items: center; justify-content: center; gap: 4px; width: 100%; height: 100%; padding: 4px; border-radius: 6px; color: #d9bd8a; font-size: 0.8rem; text-align: center }
.stray:hover { background: #ffffff12; color: var(--brass-light) }
