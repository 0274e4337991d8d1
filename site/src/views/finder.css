.finder { font-variant-numeric: tabular-nums }
small { color: var(--muted-foreground) }

fieldset { display: flex; flex-flow: row wrap; align-items: center; gap: 4px 12px; padding: 0; margin: 0 0 10px; border: 0 }
legend { float: left; width: auto; padding: 0; margin: 0 }
label { display: flex; align-items: center; gap: 5px; margin: 0 }

.controls { display: flex; flex-wrap: wrap; align-items: center; gap: 6px 12px }
progress { flex: 1 1 8rem; width: auto; max-width: 18rem }

.result { display: grid; grid-template-columns: minmax(0, 1fr); gap: 8px; padding-top: 12px; margin-top: 12px; border-top: 1px solid var(--wall) }
.headline { display: flex; align-items: center; gap: 12px }
h3 { font-size: 1.1rem }
.answer { display: grid; gap: 4px; max-width: 78ch }
.full-queue p { max-width: 78ch; padding: 6px 10px; border-inline-start: 3px solid var(--strained); background: var(--well) }

.apply { flex: none; min-width: 4.2rem }
.apply[aria-pressed="true"] { background: none; box-shadow: inset 0 0 0 1px var(--strained); color: var(--strained) }
