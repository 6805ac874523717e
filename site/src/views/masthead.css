.masthead {
  grid-column: 1 / -1;
  display: flex;
  flex-wrap: wrap;
  align-items: center;
  gap: 0.4rem 0.75rem;
  padding: 0.55rem 1.25rem;
  border-bottom: 1px solid var(--border);
}

h1 { display: flex; align-items: center; gap: 0.5rem; margin: 0; font-size: 1.2rem }
h1 :global(svg) { color: var(--primary-text) }

.source {
  flex: 1 1 8rem;
  min-width: 0;
  margin: 0;
  overflow: hidden;
  text-overflow: ellipsis;
  white-space: nowrap;
  color: var(--muted-foreground);
}

.row { --gap: 0.35rem }

.notice { flex: none; margin: 0.75rem 1.25rem 0; overflow-wrap: anywhere }
.alert { display: flex; align-items: center; justify-content: space-between; gap: 1rem }
.alert button { flex: none }

.early, .skipped {
  padding: 0.4rem 0.75rem;
  border: 0;
  border-radius: var(--radius);
  background: var(--dry);
  font-size: 0.85rem;
}

@media (width < 40rem) {
  .masthead { padding-inline: 0.9rem }
  h1 { flex-basis: 100% }
  .source { flex-basis: 5rem; font-size: 0.8rem }
  .notice { margin-inline: 0.9rem }
}
