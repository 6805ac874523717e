.timeline { --label-width: 12.5rem; display: flex; flex-direction: column; flex: 1; min-height: 0; border-top: 1px solid var(--border) }

/* Both keep room for a scroll bar, so that the lanes line up with the axis. */
.pinned { flex: none; overflow: hidden; scrollbar-gutter: stable; border-bottom: 1px solid var(--border) }
.lanes { flex: 1; min-height: 0; overflow: hidden auto; scrollbar-gutter: stable }

.band { display: grid; grid-template-columns: var(--label-width) minmax(0, 1fr) }
.label { display: grid; align-content: center; min-width: 0; padding-inline: 1.25rem 0.5rem; font-size: 0.8rem; line-height: 1.3 }
.label > * { overflow: hidden; text-overflow: ellipsis; white-space: nowrap }
.label b { font-weight: 600; color: var(--ink, inherit) }
.label small { font-size: 0.72rem; color: var(--muted-foreground); font-variant-numeric: tabular-nums }

.axis { font-size: 0.72rem; color: var(--muted-foreground) }
.axis .label { font-size: inherit }
.ticks { position: relative; height: 1.5rem; overflow: hidden }
.ticks span { position: absolute; inset-block: 0; padding-left: 4px; border-left: 1px solid var(--border); line-height: 1.5rem; white-space: nowrap }
.ticks .midnight { color: var(--foreground); font-weight: 600 }

svg { display: block; width: 100%; height: 44px }
path { vector-effect: non-scaling-stroke }
.rule { fill: none; stroke: var(--rule) }
.bars { fill: var(--paint) }
.shade { fill: var(--dry) }

.curve svg { height: clamp(5rem, 15vh, 8.5rem) }
.curve .area { fill: var(--paint); opacity: 0.14 }
.curve .line { fill: none; stroke: var(--paint); stroke-width: 2; stroke-linejoin: round }
.total { position: absolute; right: calc(100% + 0.4rem); font-size: 0.72rem; color: var(--muted-foreground); font-variant-numeric: tabular-nums }
.total.high { top: 0 }
.total.low { bottom: 0 }
.caption { position: absolute; top: 42%; overflow: hidden; text-align: center; font-size: 0.72rem; line-height: 1.25; color: var(--dry-ink); pointer-events: none }
.caption b { display: block; font: 700 1.05rem var(--font-heading) }

.lanes:focus-visible { outline-offset: -2px }
footer { position: relative; flex: none; display: flex; align-items: center; min-height: 3.25rem; padding: 0.3rem 8.5rem 0.3rem 1.25rem; border-top: 1px solid var(--border) }
footer p { display: flex; flex-wrap: wrap; gap: 0 0.9rem; margin: 0; font-size: 0.78rem; line-height: 1.45; color: var(--muted-foreground) }
.period { color: var(--foreground); font-weight: 600; font-variant-numeric: tabular-nums }
.hint { flex-basis: 100% }
