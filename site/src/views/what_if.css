.what-if { font-variant-numeric: tabular-nums }
.two-lines { display: grid; justify-items: end; gap: 1px; line-height: 1.3; white-space: nowrap }
.name { justify-items: start; white-space: normal }
small { color: var(--muted-foreground) }

.buttons { display: flex; justify-content: flex-end; gap: 4px }
.use { min-width: 4.2rem }
.use[aria-pressed="true"] { background: none; box-shadow: inset 0 0 0 1px var(--strained); color: var(--strained) }

footer { display: flex; flex-wrap: wrap; align-items: center; gap: 6px 12px; margin-top: 10px }

/* On a phone each row is a card, with a line for each figure. */
@media (max-width: 620px) {
  .two-lines:not(.name) { display: flex; align-items: center; gap: 8px }
}
