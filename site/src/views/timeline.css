.timeline {
  position: relative;
  display: flex;
  flex-direction: column;
  flex: 1;
  min-height: 0;
  border-top: 1px solid var(--border);
}

/* Both keep room for a scroll bar, so that the lanes line up with the axis. */
.pinned {
  flex: none;
  overflow: hidden;
  scrollbar-gutter: stable;
  border-bottom: 1px solid var(--border);
}

.lanes { flex: 1; min-height: 0; overflow: hidden auto; scrollbar-gutter: stable }

.axis { font-size: 0.72rem; color: var(--muted-foreground) }
.axis .label { font-size: inherit }
.ticks { container-type: inline-size; position: relative; height: 1.5rem; overflow: clip }

/* A tick's box ends where the axis does. A label that doesn't fit in it wraps below the spacer, and
   so is left out whole, in any font. */
.tick {
  position: absolute;
  inset-block: 0;
  right: 0;
  display: flex;
  flex-wrap: wrap;
  border-left: 1px solid var(--border);
  line-height: 1.5rem;
  white-space: nowrap;
}

.tick::before { content: ""; width: 4px; height: 100% }

.ticks .midnight { color: var(--foreground); font-weight: 600 }

.lanes:focus-visible { outline-offset: -2px }

footer {
  position: relative;
  flex: none;
  display: flex;
  align-items: center;
  min-height: 3.25rem;
  padding: 0.3rem 8.5rem 0.3rem 1.25rem;
  border-top: 1px solid var(--border);
}

footer p {
  display: flex;
  flex-wrap: wrap;
  gap: 0 0.9rem;
  margin: 0;
  font-size: 0.78rem;
  line-height: 1.45;
  color: var(--muted-foreground);
}

.period { color: var(--foreground); font-weight: 600; font-variant-numeric: tabular-nums }
.hint { flex-basis: 100% }
b.hint { color: var(--foreground); font-weight: 400 }

@container (width < 32rem) {
  .tick:nth-child(even) span { color: transparent }
}

@media (width < 60rem) {
  .lanes { flex: none; max-height: 22rem }
}

@media (width < 40rem) {
  .axis .label { display: none }
  footer { padding-left: 0.9rem }
}
