.way + .way { margin-top: 10px }

h3 { display: flex; flex-wrap: wrap; gap: 0 12px; font-size: 0.9rem; font-weight: 400; font-variant-numeric: tabular-nums }
h3 strong::first-letter { text-transform: uppercase }
.fill, .load { color: var(--muted-foreground) }
.fill { min-width: 7.5em }
.load { margin-inline-start: auto }
.drops { color: var(--bad) }

/* The house is always on the left, so what's coming down is drawn from right to left. */
.path { display: flex; align-items: center; height: 68px; margin: 6px 0 4px }
.down .path, .down .approach { flex-direction: row-reverse }
.stop { flex: none; width: 30px; height: 30px; margin: 0 4px; color: #c3cbe6 }

.approach {
  display: flex;
  flex: 1;
  justify-content: flex-end;
  min-width: 0;
  height: 100%;
  background: radial-gradient(circle, #5b6794 1.5px, #0000 2px) 0 50% / 10px 10px repeat-x;
}

.tube { position: relative; border: 2px solid #5b6794; border-radius: 6px; background: var(--well); transition: width 0.25s }
.tube svg { position: absolute; width: 100%; height: 100%; border-radius: 4px }
.up .tube svg { transform: scaleX(-1) }
.tube path { fill: var(--tint) }

.owners { position: absolute; inset: 0; display: grid; grid-auto-rows: 20%; font-size: 0.66rem; line-height: 12px }
.owners span { padding: 0 5px; border-bottom: 1px solid var(--wall); text-shadow: 0 0 3px black, 0 0 3px black }
.down .owners { text-align: right }

/* The label slides along its pin, so that it never hangs over either end. */
.pin { --at: var(--along); position: absolute; inset: -5px auto -5px var(--at); width: 2px; background: white }
.up .pin { --at: calc(100% - var(--along)) }

.pin span {
  position: absolute;
  bottom: 10px;
  translate: calc(-1 * var(--at));
  padding: 1px 7px;
  border-radius: 4px;
  background: white;
  color: var(--night);
  font-size: 0.75rem;
  font-weight: 600;
  font-variant-numeric: tabular-nums;
  white-space: nowrap;
}

.line {
  position: relative;
  display: flex;
  flex: 0 0 18%;
  flex-direction: column;
  justify-content: center;
  min-height: 1px;
  overflow: hidden;
  background: var(--well);
  box-shadow: 0 -2px #5b6794, 0 2px #5b6794;
}

.line span { flex: none; background: var(--tint) }
.line::after { content: ""; position: absolute; inset: 0; background: linear-gradient(90deg, var(--well) 4px, #0000 0) var(--flow) / 18px }
.up .line::after { transform: scaleX(-1) }

.occupants { display: flex; flex-wrap: wrap; gap: 0 14px; min-height: 1lh; padding: 0; margin: 0; list-style: none; font-size: 0.8rem }
.occupants li { margin: 0; color: var(--tint) }
.occupants b { display: inline-block; min-width: 3ch; text-align: right; font-variant-numeric: tabular-nums }

@media (max-width: 620px) {
  h3 { display: grid; grid-template-columns: auto auto; justify-content: space-between }
  .drops { grid-area: 2 / 2 }
  .load { grid-area: 2 / 1; margin: 0 }
  .occupants { display: grid; grid-template-columns: 1fr 1fr; gap: 0; align-content: start; min-height: 3lh }
}
