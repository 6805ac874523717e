.readout {
  position: fixed;
  z-index: 5;
  bottom: calc(100dvh - var(--y) + 24px);
  left: calc(var(--x) + 14px);
  width: max-content;
  max-width: 22rem;
  padding: 0.45rem 0.65rem;
  border: 1px solid var(--border);
  border-radius: var(--radius);
  background: var(--popover);
  box-shadow: 0 4px 16px #0002;
  font-size: 0.78rem;
  line-height: 1.55;
  pointer-events: none;
}

.stepped { position: absolute; inset: 0.4rem 1rem auto auto; overflow-wrap: anywhere }
.at-start { right: auto; left: 1rem }
.flipped { translate: calc(-100% - 28px) }
p { margin: 0; color: var(--ink, inherit) }
b { font-weight: 600; font-variant-numeric: tabular-nums }
small { font-size: 0.72rem; color: var(--muted-foreground) }
