.setting { display: flex; align-items: center; gap: 0.6rem }
.setting select { width: auto }
.hasty { color: var(--ink) }
.lead { overflow-wrap: anywhere }
