.chart { display: grid; grid-template-columns: auto minmax(0, 1fr); gap: 0 8px; margin-top: 18px; font-size: 0.75rem }

.tab-label, .name { display: block }
.tab-label::first-letter, .name::first-letter { text-transform: uppercase }

.scale { display: grid; align-content: space-between; margin: -0.7em 0 0; text-align: right; color: var(--muted-foreground) }

.plot {
  position: relative;
  height: 160px;
  margin-bottom: 0.7em;
  border-bottom: 1px solid #5b6794;
  background: linear-gradient(var(--wall) 1px, #0000 0) 0 0 / 100% 50%;
}

.plot svg { display: block; width: 100%; height: 100% }
.plot path { fill: var(--tint) }
.plot p { position: absolute; inset: 20% 0 auto; text-align: center; font-size: 0.9rem }

.name { align-self: center; text-align: right; line-height: 1.3; color: var(--tint, var(--muted-foreground)) }
.track { position: relative; align-self: center; height: 6px; border-radius: 3px; background: var(--well) }
.track span { position: absolute; height: 100%; border-radius: 3px; background: var(--tint) }

.settings { height: 20px; margin-top: 3px }

.settings span {
  overflow: hidden;
  background: var(--wall);
  box-shadow: inset 2px 0 var(--strained);
  line-height: 20px;
  text-indent: 7px;
  text-overflow: ellipsis;
  white-space: nowrap;
}

.times { display: flex; grid-column: 2; justify-content: space-between; margin-top: 3px; color: var(--muted-foreground) }
