.books { font-variant-numeric: tabular-nums }
details:first-of-type { margin-top: 12px }
details p { max-width: 78ch; padding-bottom: 6px; color: var(--muted-foreground) }
