.three-scores { max-width: 40rem }
.three-scores :global(table) { width: 100%; min-width: 0; table-layout: fixed }
.three-scores :global(:is(th, td)) { white-space: normal }
.three-scores :global(:is(th, td):last-child) { font-weight: 600; color: var(--strained) }
.time-on { font-weight: 400; color: var(--muted-foreground) }

@media (max-width: 620px) {
  .three-scores :global(:is(th, td)) { padding-inline: 4px; font-size: 0.78rem }
  .time-on { display: block }
}

.setting { display: grid; line-height: 1.3 }
.setting small { font-weight: 400; color: var(--muted-foreground) }
.setting.best > * { color: var(--strained) }
