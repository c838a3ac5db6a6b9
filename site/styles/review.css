.review { display: grid; grid-template-columns: 280px minmax(0, 1fr); gap: 20px; align-items: start }
.comparison { display: grid; grid-template-columns: minmax(0, 1fr); gap: 12px }

.change-list {
  position: sticky;
  top: 12px;
  display: grid;
  gap: 2px;
  max-height: calc(100dvh - 24px);
  overflow: auto;
  padding: 2px;

  .progress { display: flex; align-items: center; gap: 10px; margin: 6px 10px; font-size: 0.8rem; white-space: nowrap }
  progress { flex: 1; min-width: 0 }
}

.entry {
  position: relative;
  display: grid;
  grid-template-columns: 20px 1fr;
  gap: 0 10px;
  padding: 7px 10px;
  border-radius: 10px;
  line-height: 1.35;
  text-align: start;
  white-space: normal;

  &:hover { background: var(--card) }
  &[aria-current="true"] { background: var(--card); box-shadow: 0 0 0 2px var(--yellow) }
  small { font-size: 0.75rem; color: var(--muted-foreground) }
  .kind { font-size: 0.68rem; letter-spacing: 0.05em; text-transform: uppercase }
  .bad { display: block; font-weight: 600 }
  &:has([data-verdict="declined"]) b { text-decoration: line-through }
  &:has([data-verdict="declined"]) :is(b, .bad) { color: var(--muted-foreground); font-weight: 400 }
}

.verdict {
  grid-row: span 3;
  align-self: center;
  font-size: 18px;
  color: var(--muted-foreground);

  &[data-verdict="accepted"] { color: var(--better) }
}

.accept[aria-pressed="true"] { background: var(--better); color: var(--card) }
.decline[aria-pressed="true"] { background: var(--muted-foreground); color: var(--card) }

/* These are too long for a phone's width. */
.badge:is(.relief, .hold, .choice-status, .broken-promise) { flex: 0 1 auto; width: auto; height: auto; white-space: normal }

.figures {
  display: grid;
  grid-template-columns: repeat(auto-fit, minmax(150px, 1fr));
  gap: 12px;
  align-content: center;
  min-height: 96px;
  margin: 0;
  padding: 10px 16px;
  background: var(--card);
  border: 1px solid var(--border);
  border-radius: 12px;

  dt { display: flex; align-items: center; gap: 6px; font-size: 0.85rem; font-weight: 600; color: inherit }
  dd { margin: 0; font-size: 0.78rem; text-wrap: balance; color: var(--muted-foreground) }
  .count { font-size: 1.4rem; font-weight: 700; line-height: 1.3 }
}

#summary { scroll-margin-top: 150px }

.doorstep {
  position: relative;
  display: flex;
  flex-wrap: wrap;
  align-items: center;
  gap: 10px 32px;
  min-height: 96px;
  padding: 10px 56px 10px 16px;
  background: color-mix(in srgb, var(--yellow) 10%, var(--card));
  border: 1px solid var(--yellow);
  border-radius: 12px;

  h3 { margin: 0; font-size: 1.05rem }
  h3 small, dt, .effect-label { font-size: 0.78rem; font-weight: 400; color: var(--muted-foreground) }
  p, dl, dd { margin: 0 }
  dd { font-weight: 600 }
  .facts { flex: 1 1 30rem; display: flex; flex-wrap: wrap; gap: 4px 20px }
  .facts > div { flex: 1 1 auto }
  .last-told { flex-basis: 100%; &.bad { font-weight: 600 } }
  > button { position: absolute; inset: 6px 6px auto auto }
  > footer { flex-basis: 100%; display: flex; flex-wrap: wrap; align-items: center; gap: 6px 16px }
}

dialog.stop-chooser {
  width: min(68rem, 100% - 24px);
  max-width: none;

  .offers { max-height: 60dvh }
  footer { display: flex; justify-content: end }
  label { margin: 0; font-weight: 400 }
}

@media (width < 1060px) {
  .review { grid-template-columns: minmax(0, 1fr); gap: 12px }
  .change-list { position: static; grid-auto-flow: column; grid-auto-columns: max-content }
  .change-list progress { display: none }
}
