@import "stet/look";
@import "./styles/maps.css";
@import "./styles/review.css";
@import "./styles/editor.css";
@import "./styles/paperwork.css";

@palette { color: #f5b81c; gray: warm; buttons: ink }

:root {
  --font-size: 14px;
  --yellow: #ffc72c;
  --on-yellow: #241d08;
  --paper: light-dark(#f7f5ef, #161512);
  --bad: light-dark(#cf2424, #ff7b72);
  --worse: light-dark(#a85600, #ffb04a);
  --better: light-dark(#1b7a3a, #63cf85);
}

html, body { background: var(--paper) }

.screen .bad { color: var(--bad) }
.screen .worse { color: var(--worse) }
.screen .better { color: var(--better) }

.bus-1 { --bus: light-dark(#2563d9, #78a9ff) }
.bus-2 { --bus: light-dark(#08808a, #45c9d1) }
.bus-3 { --bus: light-dark(#7d45d1, #b795f7) }
.bus-4 { --bus: light-dark(#bd3486, #f58cc8) }

.top-bar {
  display: flex;
  flex-wrap: wrap;
  align-items: center;
  gap: 8px 12px;
  padding: 8px 20px;
  background: var(--card);
  border-top: 4px solid var(--yellow);
  border-bottom: 1px solid var(--border);

  h1 { font-size: 1.05rem; margin: 0 }
  [role="tablist"] { margin-inline-start: 20px; gap: 4px; border: 0; box-shadow: none }
  [role="tab"] { padding-inline: 8px }
  hgroup { display: block }
  hgroup p { font-size: 0.8rem; margin: 0 }
}

.tools { display: flex; align-items: center; gap: 2px; margin-inline-start: auto }
#family-search { width: 16rem; min-width: 0; margin-inline-end: 6px }

.logo {
  display: grid;
  place-items: center;
  width: 38px;
  height: 38px;
  border-radius: 10px;
  font-size: 20px;
  background: var(--yellow);
  color: var(--on-yellow);
}

.screen { display: grid; grid-template-columns: minmax(0, 1fr); gap: 14px; max-width: 1760px; margin-inline: auto; padding: 16px 20px 48px }

.panel {
  min-width: 0;
  padding: 14px 16px;
  background: var(--card);
  border: 1px solid var(--border);
  border-radius: 12px;

  tr:not(:hover) { --row-background: var(--card) }
  th { background: var(--card) }
}

.heading {
  display: flex;
  flex-wrap: wrap;
  align-items: center;
  justify-content: space-between;
  gap: 8px 16px;

  hgroup { flex: 1 1 22rem; display: grid; gap: 2px }
  h2 { margin: 0; font-size: 1.35rem }
  p { margin: 0; color: var(--muted-foreground) }
}

.bus-badge {
  padding: 1px 8px;
  border-radius: 99px;
  font-size: 0.85em;
  font-weight: 600;
  white-space: nowrap;
  background: var(--bus);
  color: var(--card);
  print-color-adjust: exact;
}

.effect-label {
  display: inline-flex;
  align-items: center;
  gap: 5px;

  svg { flex: none; width: 14px; height: 14px; overflow: visible }
}

.cell {
  line-height: 1.35;

  small { display: block; font-size: 0.75rem; font-weight: 400; color: var(--muted-foreground) }
}

@media (width < 640px) {
  .top-bar, .screen { padding-inline: 12px }
  .top-bar [role="tablist"] { flex-wrap: wrap; width: 100%; margin: 0; gap: 0; justify-content: space-between }
  .tools { width: 100% }
  #family-search { flex: 1; width: 0 }
  .loads { grid-template-columns: 1fr 1fr; gap: 8px 16px }
}
