.worker-choice { display: flex; flex-wrap: wrap; align-items: center; gap: 0.25rem 0.9rem }
label { display: flex; align-items: center; gap: 0.6rem }
select { width: auto; max-width: 14rem; text-overflow: ellipsis }
small { font-size: 0.8rem; color: var(--muted-foreground) }
