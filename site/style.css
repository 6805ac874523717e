@import "stet/look";

@palette { color: #17795a; gray: warm }

:root {
  --font-heading: "Iowan Old Style", "Palatino Linotype", Palatino, Charter, Georgia, "Liberation Serif", serif;
  --font-address: ui-monospace, "SF Mono", Menlo, Consolas, "Liberation Mono", monospace;
  --font-size: 14px;
  --paper: light-dark(#fdfbf6, #171614);
  --panel: light-dark(#f5f1e8, #1f1d1a);
  --rule: light-dark(#3a2e1418, #ffffff14);
  --dry: light-dark(#faf0d8, #2b2619);
  --dry-ink: light-dark(#7d5a08, #e3bf68);
}

/* Each kind of thing has a color to paint it with, and one that's dark enough to write in. */
.found { --paint: light-dark(#1b9e6e, #3ed59c); --ink: light-dark(#0f7550, #5fe0af) }
.repeated { --paint: light-dark(#b9b3a5, #646a73) }
.blank { --paint: light-dark(#4c5666, #b4bfd0) }
.trapped { --paint: light-dark(#9554d4, #b286f5); --ink: light-dark(#7a36bd, #c7a5fb) }
.hasty { --paint: light-dark(#e0451f, #ff7a59); --ink: light-dark(#bb3412, #ff9b82) }

.paint { background: var(--paint) }

.swatch {
  display: inline-block;
  width: 0.7em;
  height: 0.7em;
  margin-inline-end: 0.45em;
  border-radius: 2px;
}

.swatch.round { border-radius: 50% }

body { background: var(--paper) }

.app {
  display: grid;
  grid-template: auto minmax(0, 1fr) / minmax(0, 1fr) clamp(24rem, 30vw, 30rem);
  height: 100dvh;
}

.app > main { display: flex; flex-direction: column; min-height: 0; padding: 0 }

.app.dropping::after {
  content: "Drop a log to open it";
  position: fixed;
  inset: 0.75rem;
  z-index: 9;
  display: grid;
  place-items: center;
  border: 2px dashed var(--primary);
  border-radius: 1rem;
  background: color-mix(in srgb, var(--paper) 88%, transparent);
  font: 1.6rem var(--font-heading);
  pointer-events: none;
}

/* The panels in the sidebar share these. */
.sidebar {
  display: flex;
  flex-direction: column;
  min-height: 0;
  border-left: 1px solid var(--border);
  background: var(--panel);
}

.sidebar [role=tablist] { flex: none; flex-wrap: wrap; gap: 0 1rem; padding-inline: 1.1rem }
.sidebar [role=tab] { padding-inline: 0; white-space: nowrap }
.sidebar [role=tab] small { color: var(--muted-foreground); font-weight: 400 }

.sidebar [role=tabpanel] {
  flex: 1;
  display: flex;
  flex-direction: column;
  min-height: 0;
  margin: 0;
  padding: 0;
}

.panel {
  flex: 1;
  display: grid;
  grid-template-columns: minmax(0, 1fr);
  align-content: start;
  grid-auto-rows: max-content;
  gap: 0.75rem;
  min-height: 0;
  margin: 0;
  padding: 0.9rem 1.1rem 1.25rem;
  overflow-y: auto;
}

.panel h3 { margin: 0 0 0.6rem; font: 700 1.05rem var(--font-heading) }
.panel table { --row-background: var(--panel) }
.panel td, .panel th { padding-inline: 0.5rem }
.panel .row-link { display: block; text-align: start }
.lead { margin: 0; font-size: 0.88rem; line-height: 1.45; color: var(--muted-foreground) }

.under {
  display: flex;
  flex-wrap: wrap;
  align-items: center;
  gap: 0.1rem 0.5rem;
  font-size: 0.75rem;
  color: var(--muted-foreground);
  overflow-wrap: anywhere;
}

.address { font: 0.78rem/1.35 var(--font-address); font-weight: inherit; overflow-wrap: anywhere }

/* The rows of the chart share these. */
.band { display: grid; grid-template-columns: 12.5rem minmax(0, 1fr) }

.label {
  display: grid;
  align-content: center;
  min-width: 0;
  padding-inline: 1.25rem 0.5rem;
  font-size: 0.8rem;
  line-height: 1.3;
}

.label > * { overflow: hidden; text-overflow: ellipsis; white-space: nowrap }
.label b { font-weight: 600; color: var(--ink, inherit) }

.label small {
  font-size: 0.72rem;
  color: var(--ink, var(--muted-foreground));
  font-variant-numeric: tabular-nums;
}

.band svg { display: block; width: 100% }
.band path { vector-effect: non-scaling-stroke }
.shade { fill: var(--dry) }

/* In a narrow window the sidebar goes under the chart, and the whole page scrolls. */
@media (width < 60rem) {
  .app { display: block; height: auto }
  .sidebar { min-height: 80dvh; border-top: 1px solid var(--border); border-left: 0 }
}

/* On a phone each row's label goes above it. */
@media (width < 40rem) {
  .band { grid-template-columns: minmax(0, 1fr) }
  .label { display: flex; align-items: baseline; gap: 0.5rem; padding: 0.2rem 0.9rem 0 }
  .sidebar [role=tablist] { gap: 0 0.8rem; padding-inline: 0.9rem }
  .panel { padding-inline: 0.9rem }
}
