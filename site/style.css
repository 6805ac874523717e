@import "stet/look";

@palette { color: #17795a; gray: warm }

:root {
  --font-heading: "Iowan Old Style", "Palatino Linotype", Palatino, Charter, Georgia, "Liberation Serif", serif;
  --font-address: ui-monospace, "SF Mono", Menlo, Consolas, "Liberation Mono", monospace;
  --font-size: 14px;
  --paper: light-dark(#fdfbf6, #15171a);
  --panel: light-dark(#f5f1e8, #1c1f23);
  --rule: light-dark(#3a2e1418, #ffffff14);
}

/* Each kind of thing has a color to paint it with, and one that's dark enough to write in. */
.found { --paint: light-dark(#1b9e6e, #3ed59c); --ink: light-dark(#0f7550, #5fe0af) }
.repeated { --paint: light-dark(#b9b3a5, #646a73) }
.blank { --paint: light-dark(#4c5666, #b4bfd0) }
.trapped { --paint: light-dark(#9554d4, #b286f5); --ink: light-dark(#7a36bd, #c7a5fb) }

.paint { background: var(--paint) }
.swatch { display: inline-block; width: 0.7em; height: 0.7em; margin-inline-end: 0.45em; border-radius: 2px }

body { background: var(--paper) }

.app { display: grid; grid-template: auto minmax(0, 1fr) / minmax(0, 1fr); height: 100dvh }
.app > main { display: flex; flex-direction: column; min-height: 0; padding: 0 }

.masthead { grid-column: 1 / -1; display: flex; flex-wrap: wrap; align-items: center; gap: 0.4rem 0.75rem; padding: 0.55rem 1.25rem; border-bottom: 1px solid var(--border) }
.masthead h1 { display: flex; align-items: center; gap: 0.5rem; margin: 0; font-size: 1.2rem }
.masthead h1 svg { color: var(--primary-text) }
.source { flex: 1 1 8rem; min-width: 0; margin: 0; overflow: hidden; text-overflow: ellipsis; white-space: nowrap; color: var(--muted-foreground) }
