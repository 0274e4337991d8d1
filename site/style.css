@import "stet/look";

@palette { color: #ffd479; gray: cool }

:root {
  --night: #0b1020;
  --well: #0f1528;
  --panel: #182038;
  --wall: #2b3557;
  --good: #6ee7a0;
  --strained: #ffd479;
  --bad: #ff8585;
}

/* It's always evening here. */
:root { color-scheme: dark; background: var(--night) }
body, .page { background: none }

.page { max-width: 1320px; margin: 0 auto; padding: 14px 20px 48px }

/* Stet's controls and tables take their colors from these. */
:root, .page {
  --background: var(--panel);
  --card: var(--panel);
}

.page {
  --muted-foreground: #a3add0;
  --muted: var(--wall);
  --secondary: var(--wall);
  --accent: #3a4672;
  --border: var(--wall);
}

.page :where(h1, h2, h3, p) { margin: 0 }

@media (max-width: 620px) { .page { padding-inline: 10px } }

.panel { padding: 14px 16px; border-radius: 14px; background: var(--panel) }
.panel h2 { font-size: 1.1rem }
.panel .lead { margin: 2px 0 10px; color: var(--muted-foreground) }

/* The remedies stay in view beside whatever they change. */
.bench { display: grid; grid-template-columns: minmax(0, 1fr) 300px; gap: 14px; align-items: start; margin-top: 14px }
.bench > .remedies { position: sticky; top: 14px; grid-area: 1 / 2 / span 5 }

@media (max-width: 1120px) {
  .bench { grid-template-columns: minmax(0, 1fr) }
  .bench > .remedies { position: static; grid-area: auto }
}

/* Each activity has one color, wherever its packets are shown. */
.of-call { --tint: #3fe0d0 }
.of-sync { --tint: #b49bff }
.of-backup { --tint: #ff9a4d }
.of-game { --tint: #d6ec5a }
.of-download { --tint: #5aa9ff }
.of-film { --tint: #ff7fc0 }

.mood {
  padding: 1px 8px;
  border-radius: 99px;
  background: var(--wall);
  font-size: 0.78rem;
  font-weight: 600;
  white-space: nowrap;
}

.mood.is-good { background: var(--good); color: var(--night) }
.mood.is-strained { background: var(--strained); color: var(--night) }
.mood.is-bad { background: var(--bad); color: var(--night) }
