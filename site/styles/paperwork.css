.stop-lists {
  display: grid;
  grid-template-columns: repeat(auto-fit, minmax(min(100%, 580px), 1fr));
  gap: 14px;
}

.stop-list, .unserved {
  break-inside: avoid;

  h3, p { margin: 0 }
  h3 { font-size: 1.1rem }
}

.stop-list {
  header { margin-bottom: 8px }
  
  /* On a phone each row is a card, where the riders get a line of their own. */
  td.riders { white-space: normal; flex-basis: 100%; order: 1 }
}

.seat-finder {
  display: grid;
  grid-template-columns: minmax(0, 1fr);
  gap: 8px;
  margin-bottom: 12px;

  > button { justify-self: start }
  &:has([aria-expanded="true"]) { padding: 10px; border: 1px solid var(--yellow); border-radius: 10px }
}

.chosen-stops h3 { margin: 0 0 8px; font-size: 1.1rem; break-after: avoid }

.panel.unserved {
  border-color: var(--bad);

  ul { display: flex; flex-wrap: wrap; gap: 8px 32px; margin: 10px 0 0; padding: 0; list-style: none }
  li { margin: 0 }
}

.panel.phone-list {
  border-color: var(--bad);

  h3 { display: flex; align-items: center; gap: 8px; font-size: 1.1rem }
  h3, p { margin: 0 }
  li { flex-wrap: wrap }
  li > div { flex: 1 1 16rem }
}

/* Its three answers fit on one line. */
dialog.which-were-sent { width: min(34rem, 100% - 24px); max-width: none }

.notices { display: grid; grid-template-columns: repeat(auto-fill, minmax(min(100%, 330px), 1fr)); gap: 14px }

.panel.letter {
  position: relative;
  display: flex;
  flex-direction: column;
  gap: 10px;
  border-top: 4px solid var(--yellow);
  border-radius: 4px;
  break-inside: avoid;

  &.ends-service { border-top-color: var(--bad) }
  h3, p, dl, dt, dd { margin: 0; font-size: 1rem }
  h3 small { display: block }
  small, dt { font-weight: 400; color: var(--muted-foreground) }
  dl { flex: 1; display: grid; grid-template-columns: auto 1fr; align-content: start; gap: 3px 14px }
  .correction, .do-not-cross, .where-to-cross { font-weight: 600 }
  mark { font-weight: 600; color: inherit; background: color-mix(in srgb, var(--yellow) 32%, transparent) }
  > button { position: absolute; inset: 8px 8px auto auto }
}

@media print {
  .notices { display: block }
  .panel.letter + .letter { break-before: page }
  :root { --paper: white !important }
  .screen-only { display: none !important }
}
