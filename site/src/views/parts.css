.shape {
  padding: 0;
  border: 0;
  background: none;
  color: inherit;
  font: 0.92em/1.4 var(--font-address);
  overflow-wrap: anywhere;
}

mark {
  padding: 0 1px;
  border-radius: 3px;
  background: color-mix(in srgb, currentColor 11%, transparent);
  color: inherit;
  font-weight: 700;
}

.verdict {
  padding: 0.05rem 0.45rem;
  border-radius: 1rem;
  background: color-mix(in srgb, var(--paint, gray) 17%, transparent);
  color: var(--ink, var(--muted-foreground));
  font-size: 0.72rem;
  font-weight: 600;
  white-space: nowrap;
}
