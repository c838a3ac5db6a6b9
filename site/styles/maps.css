:root {
  --land: light-dark(#e6ecd9, #1f261e);
  --road: light-dark(#fff, #383d37);
  --ink: light-dark(#2a2a26, #f1efe8);
}

.twin-maps { display: grid; grid-template-columns: repeat(auto-fit, minmax(min(100%, 340px), 1fr)); gap: 12px }

.map-card {
  overflow: hidden;
  background: var(--card);
  border: 1px solid var(--border);
  border-radius: 12px;

  h3 { display: flex; align-items: baseline; gap: 8px; margin: 0; padding: 0 12px; font-size: 0.95rem; line-height: 38px; white-space: nowrap }
  h3 small { font-weight: 400; color: var(--muted-foreground) }
  .zoomable, .zoomable-frame { border-radius: 0 }

  /* The zoom buttons would hide homes, so they go up beside the title. */
  .zoomable { overflow: visible }
  .zoomable :has(> button) { inset: -36px 4px auto auto }
}

.map { display: block; width: 100%; background: var(--land); user-select: none }
.road { stroke: var(--road); stroke-width: 10; stroke-linecap: square }
.street-name, .avenue-name { font-size: 12px; fill: light-dark(#59614c, #a3ad9a) }
.street-name { text-anchor: end }
.avenue-name { text-anchor: middle }

.hazard, .marking { fill: none; stroke-linejoin: round }
.marking { pointer-events: none }
.hazard-creek { stroke: light-dark(#a9d3ec, #27506b); stroke-width: 11; stroke-linecap: round }
.hazard-highway { stroke: light-dark(#a9a8a3, #5b5b58); stroke-width: 11 }
.marking-highway { stroke: light-dark(#ffec9e, #c9b565); stroke-dasharray: 6 5 }
.hazard-railway { stroke: light-dark(#a39684, #7d7364); stroke-width: 9; stroke-dasharray: 1.5 5 }
.marking-railway { stroke: light-dark(#a39684, #7d7364); stroke-width: 2.5 }

.school {
  fill: var(--on-yellow);

  rect { fill: var(--yellow) }
  text { font-size: 9px; font-weight: 700; text-anchor: middle }
}

.crossing {
  circle { fill: var(--better) }
  path { fill: none; stroke: var(--card); stroke-width: 1.6; stroke-linecap: round }
  &.forbidden circle { fill: var(--card) }
  &.forbidden path { stroke: var(--bad) }
}

.route {
  fill: none;
  stroke: var(--bus);
  stroke-width: 2.4;
  stroke-linejoin: round;
  opacity: 0.8;
  transition: opacity 0.2s;

  &.faint { opacity: 0.18 }

  /* Each bus has its own lane, so that two on one road can both be seen. */
  &.bus-1 { translate: -3.6px -3.6px }
  &.bus-2 { translate: 3.6px 3.6px }
  &.bus-3 { translate: -3.6px -3.6px }
  &.bus-4 { translate: 3.6px 3.6px }
}

.walk {
  fill: none;
  stroke: var(--ink);
  stroke-width: 2.6;
  stroke-linecap: round;
  stroke-dasharray: 0 4;
  pointer-events: none;
}

.walk.followed { stroke-width: 4.2; stroke-dasharray: 0 6.5 }

@media (prefers-reduced-motion: no-preference) {
  .walk.followed { animation: footsteps 0.6s linear 8 }
}

@keyframes footsteps { to { stroke-dashoffset: -6.5 } }

.twin-maps .home { cursor: pointer }

.stop {
  .disc { fill: var(--bus); stroke: var(--card); stroke-width: 1.5 }
  text { font-size: 10px; font-weight: 700; text-anchor: middle; fill: var(--card) }
}

.effect-stranded { --effect: light-dark(#dc2626, #ff6159) }
.effect-farther { --effect: #f59311 }
.effect-rescheduled { --effect: light-dark(#4b5565, #d3d9e3) }
.effect-nearer { --effect: light-dark(#6cbf3f, #9bdc6e) }
.effect-gained { --effect: light-dark(#0d7037, #1fa85c) }
.effect-unserved { --effect: var(--card) }
.effect-same { --effect: light-dark(#bcc0b0, #596055) }

.home {
  circle { fill: transparent }
  path { fill: var(--effect); stroke-linejoin: round; transition: fill 0.25s }
  &.effect-unserved path { stroke: var(--bad); stroke-width: 1.5 }
  &.effect-stranded path { stroke: color-mix(in srgb, var(--effect) 30%, transparent); stroke-width: 6 }
}

.map .ring { fill: color-mix(in srgb, var(--yellow) 45%, transparent); stroke: var(--ink); stroke-width: 1.2 }
.stop .ring { pointer-events: none }

.loads {
  display: grid;
  grid-template-columns: repeat(4, 1fr);
  gap: 14px;
  margin: 0;
  padding: 8px 12px 12px;
  font-size: 0.8rem;

  li { display: flex; flex-wrap: wrap; justify-content: space-between; gap: 3px; margin: 0 }
  span { display: inline-flex; align-items: center; gap: 3px; font-variant-numeric: tabular-nums }
  b { color: var(--bus) }
  .overloaded { --bus: var(--bad); color: var(--bad); font-weight: 700 }
}

.gauge {
  width: 100%;
  height: 5px;
  border-radius: 3px;
  background: var(--border);

  div { height: 100%; border-radius: inherit; background: var(--bus); transition: width 0.25s }
}

.legend {
  display: flex;
  flex-wrap: wrap;
  gap: 2px 14px;
  margin: 0;
  padding: 0;
  font-size: 0.75rem;
  color: var(--muted-foreground);

  li { display: flex; align-items: center; gap: 4px; margin: 0 }
  svg { width: 14px; height: 14px; overflow: visible }
}
