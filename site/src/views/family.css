.family { display: grid; grid-template-columns: minmax(0, 1fr); gap: 1rem }
header { display: grid; gap: 0.4rem; justify-items: start }
header p { margin: 0; font-size: 0.88rem; line-height: 1.45 }

.back {
  display: inline-flex;
  align-items: center;
  gap: 0.3rem;
  font-size: 0.82rem;
  text-decoration: none;
}

h2 { margin: 0; font: 600 1.1rem/1.3 var(--font-sans); outline: none; overflow-wrap: anywhere }
h2 small { display: block; font-size: 0.82rem; font-weight: 400; color: var(--muted-foreground) }

.quarters {
  display: grid;
  grid-template-columns: repeat(4, 1fr);
  gap: 0.25rem 0.75rem;
  margin: 0;
  font-size: 0.72rem;
}

.pair {
  display: grid;
  grid-template: 58px auto / 1fr 1fr;
  column-gap: 3px;
  align-items: end;
  text-align: center;
}

.pair b { font-weight: 600; color: var(--ink, inherit); font-variant-numeric: tabular-nums }
.pair .paint { display: block; border-radius: 2px 2px 0 0 }

.pair small {
  grid-column: 1 / -1;
  border-top: 1px solid var(--border);
  font-size: inherit;
  color: var(--muted-foreground);
}

figcaption { grid-column: 1 / -1; margin: 0; font-size: inherit; color: var(--muted-foreground) }

.trail { margin: 0; padding: 0; list-style: none }

.trail li {
  position: relative;
  display: grid;
  justify-items: start;
  margin: 0 0 0 4px;
  padding: 0 0 0.4rem 1rem;
  border-left: 2px solid var(--border);
  line-height: 1.3;
}

.trail li::before {
  content: "";
  position: absolute;
  top: 0;
  left: -6px;
  box-sizing: border-box;
  width: 10px;
  height: 10px;
  border: 2px solid var(--muted-foreground);
  border-radius: 50%;
  background: var(--panel);
}

.trail li > :first-child { margin-top: -0.2rem }
.trail .end-of-trail { padding-bottom: 0; border-color: transparent; font-weight: 600 }
.trail .end-of-trail::before { border-color: var(--foreground); background: var(--foreground) }
.trail small { font-size: 0.72rem; font-weight: 400; color: var(--muted-foreground) }
.trail button { font-size: 0.72rem }
