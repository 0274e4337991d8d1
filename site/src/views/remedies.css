.remedies { display: grid; gap: 12px }
label { display: grid; gap: 3px }
.name { display: flex; align-items: center; justify-content: space-between; gap: 8px; font-weight: 600 }
output { color: var(--strained); font-variant-numeric: tabular-nums }
small { min-height: 2lh; color: var(--muted-foreground); font-weight: 400; line-height: 1.35 }

@media (700px < width <= 1120px) {
  .remedies { grid-template-columns: repeat(3, 1fr); align-items: start; column-gap: 24px }
  h2 { grid-column: span 3 }
}
