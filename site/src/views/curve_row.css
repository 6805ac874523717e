svg { height: clamp(5rem, 15vh, 8.5rem) }
.area { fill: var(--paint); opacity: 0.14 }
.line { fill: none; stroke: var(--paint); stroke-width: 2; stroke-linejoin: round }

.total {
  position: absolute;
  right: calc(100% + 0.4rem);
  font-size: 0.72rem;
  color: var(--muted-foreground);
  font-variant-numeric: tabular-nums;
}

.total.high { top: 0 }
.total.low { bottom: 0 }

.caption {
  position: absolute;
  bottom: 10%;
  overflow: hidden;
  text-align: center;
  font-size: 0.72rem;
  line-height: 1.25;
  color: var(--dry-ink);
  pointer-events: none;
}

.caption.above { top: 10%; bottom: auto }
.caption b { display: block; font: 700 1.05rem var(--font-heading) }
.forecast { fill: none; stroke: var(--paint); stroke-width: 1.5; stroke-dasharray: 4 3 }

@media (width < 40rem) {
  .total {
    right: auto;
    left: 0.9rem;
    padding-inline: 2px;
    border-radius: 3px;
    background: var(--paper);
  }
}

@container (width < 36rem) {
  .caption { font-size: 0 }
  .caption b { font-size: 0.85rem }
}
