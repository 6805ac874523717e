.every-trap { display: flex; align-items: center; gap: 0.75rem }
.every-trap button { flex: none }
.every-trap small { font-size: 0.75rem; line-height: 1.25; color: var(--muted-foreground) }

.together {
  display: grid;
  grid-template-columns: minmax(0, 1fr);
  gap: 0.75rem;
  margin-bottom: 0.5rem;
}

.chosen { margin: 0; padding: 0; list-style: none; outline: none }

.chosen li {
  display: flex;
  align-items: center;
  justify-content: space-between;
  gap: 0.5rem;
  margin: 0;
  padding-block: 0.15rem;
  border-bottom: 1px solid var(--border);
  font-size: 0.88rem;
}

.chosen small { flex: none; margin-inline-start: auto; color: var(--muted-foreground) }
.chosen button { flex: none }
