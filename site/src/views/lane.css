svg { height: 44px }
.rule { fill: none; stroke: var(--rule) }
.bars { fill: var(--paint) }
.faded { opacity: 0.2 }
.dots, .flags { stroke: var(--paint); stroke-width: 6; stroke-linecap: round }
.flag-rims { stroke: var(--paper); stroke-width: 8; stroke-linecap: round }
.links { stroke: var(--paint); stroke-width: 1.25 }
.marked .label { background: var(--panel); box-shadow: inset 3px 0 var(--foreground) }
