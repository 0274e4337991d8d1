/* The boxes and the button share a row, so that a refusal under one moves none of them. */
.own-line { display: grid; grid-template-columns: repeat(2, minmax(0, 13rem)) auto; justify-content: start; gap: 0 12px; max-width: none; margin-bottom: 12px }
.box { display: grid; grid-row: span 2; grid-template-rows: subgrid }
input { width: 100%; min-width: 0 }
button { grid-area: 1 / 3; align-self: end; margin: 0 }
.refusal { color: var(--bad); line-height: 1.35 }
.refusal:not(:empty) { padding-top: 4px }

/* On a wide screen the menu is on the right, and the boxes go under it. */
@media (width > 1000px) { .own-line { width: fit-content; margin-inline-start: auto } }

@media (max-width: 620px) {
  .own-line { grid-template-columns: repeat(2, minmax(0, 1fr)) }
  button { grid-area: 3 / 1 / auto / span 2; width: 100%; margin-top: 10px }
}
