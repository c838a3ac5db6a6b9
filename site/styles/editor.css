.editor {
  display: grid;
  grid-template-columns: minmax(0, 1fr);
  gap: 16px;
  align-items: start;

  .stack { gap: 12px }
  .guards { display: grid; gap: 6px }
  .map { touch-action: none; cursor: pointer; outline: none }
  .stop { cursor: grab }
  .panel h3 { margin: 0; font-size: 1rem }
  .panel .row select { flex: 1; width: auto }
  .figures { grid-template-columns: 1fr 1fr; align-items: start; padding-block: 14px }
}

/* The map is as wide as it can be while it still fits the window's height. */
@media (width >= 860px) {
  .editor { grid-template-columns: minmax(0, max(600px, (100dvh - 250px) * 1.28)) minmax(360px, 1fr) }
}
