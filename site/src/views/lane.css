svg { height: 44px }
.rule { fill: none; stroke: var(--rule) }
.bars { fill: var(--paint) }
.faded { opacity: 0.2 }
