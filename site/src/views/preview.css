.preview { display: grid; grid-template-columns: minmax(0, 1fr); gap: 0.6rem; max-width: none }
input { font: 0.78rem var(--font-address) }
label small { font-size: 0.75rem }
.cap {
  display: grid;
  grid-template-columns: auto 6.5rem minmax(0, 1fr);
  align-items: center;
  gap: 0.5rem;
}

.cap input { grid-area: 1 / 2 }
.cap small { grid-area: 1 / 3; line-height: 1.25 }
code { padding: 0; background: none; font-weight: 700 }
.mistake { margin: 0; font-size: 0.85rem; color: var(--destructive) }

.figures {
  display: grid;
  grid-template-columns: repeat(3, auto);
  justify-content: space-between;
  gap: 0.75rem;
  margin: 0;
}

.figures dt { font-size: 0.75rem; font-weight: 400; color: var(--muted-foreground) }
.figures dd { margin: 0; line-height: 1.1 }

.figures dt + dd {
  font: 700 1.5rem/1.2 var(--font-heading);
  color: var(--ink, inherit);
  font-variant-numeric: lining-nums;
}

.figures small { font-size: 0.72rem; color: var(--muted-foreground) }
.doubt { margin: 0; font-size: 0.82rem; line-height: 1.4; color: var(--dry-ink) }

.safe-cap { display: flex; align-items: center; justify-content: space-between; gap: 0.75rem }
.safe-cap p { margin: 0; font-size: 0.82rem; line-height: 1.4 }
.safe-cap button { flex: none }

.decision {
  display: flex;
  flex-wrap: wrap;
  align-items: center;
  gap: 0.2rem 0.75rem;
  min-height: 2rem;
  font-size: 0.88rem;
}

.decision p { margin: 0; font-weight: 600 }
.decision small { font-size: 0.75rem; color: var(--muted-foreground) }
