.house {
  display: grid;
  grid-template-columns: repeat(6, minmax(0, 1fr));
  gap: 6px;
  padding: 6px;
  border-radius: 0 0 14px 14px;
  background: var(--wall);
}

@media (max-width: 1160px) { .house { grid-template-columns: repeat(3, minmax(0, 1fr)) } }
@media (max-width: 620px) { .house { grid-template-columns: repeat(2, minmax(0, 1fr)) } }

.room {
  display: grid;
  grid-template-columns: minmax(0, 1fr);
  grid-template-rows: auto auto auto 1fr;
  gap: 8px;
  padding: 10px;
  border-radius: 9px;
  background: linear-gradient(color-mix(in srgb, var(--tint) 20%, var(--panel)), var(--panel) 55%);
}

.room.off { background: var(--well) }

.door { display: flex; align-items: center; justify-content: space-between; gap: 6px; cursor: pointer }
.door span { display: grid; line-height: 1.25 }
.door strong::first-letter { text-transform: uppercase }
.door small { color: var(--muted-foreground); font-weight: 400 }
.door input { --primary: var(--tint); flex: none }

.screen {
  position: relative;
  aspect-ratio: 16 / 9;
  overflow: hidden;
  border-radius: 6px;
  background: var(--night);
}

.mood { position: absolute; inset: auto auto 6px 6px }

.figures { display: grid; line-height: 1.25; font-variant-numeric: tabular-nums }
.figures strong { font-size: 1.3rem }

/* A loss and its direction can take a second line. */
.figures small { min-height: 2lh; color: var(--muted-foreground) }

/* These have room for three causes and "Others", so that the house doesn't jump as they come and go. */
.causes { min-height: 6.1rem; font-size: 0.75rem; font-variant-numeric: tabular-nums }
.idle { min-height: 9.8rem; font-size: 0.8rem }

/* On a small phone, the longest name takes a second line. */
@media (max-width: 400px) {
  .causes { min-height: 7.3rem }
  .idle { min-height: 11rem }
}

.causes h3 { font-size: inherit; font-weight: 500; color: var(--muted-foreground) }
.causes ul { padding: 0; margin: 0; list-style: none }
.causes li { display: flex; justify-content: space-between; gap: 4px; margin: 0; white-space: nowrap }
.causes li span:first-child { white-space: normal; color: var(--tint) }
.causes .others { --tint: var(--muted-foreground) }

.shares { display: flex; gap: 1px; height: 6px; margin: 4px 0; overflow: hidden; border-radius: 3px; background: var(--well) }
.shares span { flex-basis: 0; background: var(--tint) }
