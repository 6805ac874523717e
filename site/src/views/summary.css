.summary { display: grid; gap: 0.5rem; padding: 1rem 1.25rem 0.75rem }

.headline {
  margin: 0;
  font: 1.45rem/1.25 var(--font-heading);
  text-wrap: pretty;
  overflow-wrap: anywhere;
}

.headline strong { color: var(--ink); font-weight: 700 }
.shares { display: flex; gap: 2px; height: 8px; border-radius: 4px; overflow: hidden }
.shares span { min-width: 2px }

.legend {
  display: flex;
  flex-wrap: wrap;
  gap: 0.15rem 1.1rem;
  margin: 0;
  padding: 0;
  list-style: none;
  font-size: 0.8rem;
  color: var(--muted-foreground);
}

.dry {
  background: var(--dry);
  box-shadow: inset 0 0 0 1px color-mix(in srgb, var(--dry-ink) 45%, transparent);
}

.legend li { margin: 0 }
.legend b { color: var(--foreground); font-weight: 600; font-variant-numeric: tabular-nums }

@media (width < 40rem) {
  .summary { padding-inline: 0.9rem }
  .headline { font-size: 1.2rem }
}
