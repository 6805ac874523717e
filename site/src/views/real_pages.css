ul {
  max-height: 12rem;
  margin: 0;
  padding: 0.15rem 0.6rem 0.4rem;
  overflow-y: auto;
  border: 1px solid var(--border);
  border-radius: var(--radius);
  background: var(--paper);
  list-style: none;
}

li { margin: 0 }
.site { padding-top: 0.3rem; font-size: 0.8rem; font-weight: 600; overflow-wrap: anywhere }
.site button { font: inherit }
.site span { color: var(--ink) }

.page {
  display: flex;
  align-items: baseline;
  justify-content: space-between;
  gap: 0.75rem;
  padding: 0.1rem 0 0.1rem 0.6rem;
}

small, p { flex: none; margin: 0; font-size: 0.72rem; color: var(--muted-foreground) }
