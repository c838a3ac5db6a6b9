.editor {
  display: grid;
  grid-template-columns: minmax(0, 1fr);
  gap: 16px;
  align-items: start;

  .stack { gap: 12px }
  .guards { display: grid; gap: 6px }
  .map { touch-action: none; cursor: pointer; outline: none }
  .stop { cursor: grab }
  .panel h3 { margin: 0; font-size: 1rem }
  .panel .row select { flex: 1; width: auto }
  .figures { grid-template-columns: 1fr 1fr; align-items: start; padding-block: 14px }
}

/* It stays in view however she has scrolled, and its coming doesn't move the map under her hand. */
.alert.no-longer-accepted {
  position: sticky;
  bottom: 12px;
  z-index: 2;
  display: flex;
  align-items: center;
  gap: 10px;
  background: color-mix(in srgb, var(--yellow) 22%, var(--card));
  border: 1px solid var(--yellow);

  ul { flex: 1; display: flex; flex-wrap: wrap; gap: 2px 28px; max-height: 25dvh; overflow: auto; margin: 0; padding: 0; list-style: none }
  li { margin: 0; font-weight: 600 }
}

/* The map is as wide as it can be while it still fits the window's height. */
@media (width >= 860px) {
  .editor { grid-template-columns: minmax(0, max(600px, (100dvh - 250px) * 1.28)) minmax(360px, 1fr) }
}
