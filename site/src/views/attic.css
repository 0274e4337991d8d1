.attic {
  display: grid;
  justify-items: center;
  gap: 4px;
  padding: 14px 130px 8px;
  margin-inline: -10px;
  clip-path: polygon(130px 0, calc(100% - 130px) 0, 100% 100%, 0 100%);
  background: repeating-linear-gradient(#fff0 0 17px, #0002 17px 19px), linear-gradient(#34406b, var(--wall));
  text-align: center;
}

h2 { font-size: clamp(1.3rem, 2.6vw, 2rem); line-height: 1.2 }
.culprit { color: var(--tint) }
.relief { color: var(--good) }
.evidence { font-size: 1.03rem; font-variant-numeric: tabular-nums }
.next { display: flex; flex-wrap: wrap; align-items: center; align-content: center; justify-content: center; gap: 2px 12px; min-height: 42px; outline: none }
.next p { color: #c3cbe6 }

/* The lines keep their height as the words change, so that the switches stay under the pointer. */
.evidence { max-width: 84ch; min-height: 2lh; line-height: 1.35; text-wrap: balance }

@media (max-width: 760px) {
  .attic { padding-inline: 34px; clip-path: polygon(40px 0, calc(100% - 40px) 0, 100% 100%, 0 100%) }
  h2 { align-content: center; min-height: 2lh }
  .next { min-height: 76px; font-size: 0.85rem }
  .evidence { min-height: 5lh; font-size: 0.92rem }
}
