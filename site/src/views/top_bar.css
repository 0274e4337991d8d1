header { display: flex; flex-wrap: wrap; align-items: center; gap: 8px 10px; margin-bottom: 12px }
h1 { flex: auto; font-size: 1.45rem }
select { width: auto }
.pause { min-width: 6.4rem }
.clock { min-width: 2.4rem; text-align: center; font-variant-numeric: tabular-nums }

@media (max-width: 1000px) { h1 { width: 100% } }

@media (max-width: 620px) {
  header { justify-content: space-between; column-gap: 4px }
  .segmented, .pause { order: 1 }
}
