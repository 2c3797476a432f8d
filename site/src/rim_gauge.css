.gauge { flex: none; width: var(--gauge-size, 4.25rem); height: var(--gauge-size, 4.25rem) }
circle { fill: none; stroke-width: 9 }
.track { stroke: var(--border) }
.arc { stroke: var(--primary-text) }
.excess { stroke: var(--alarm); stroke-width: 6 }
text { fill: var(--foreground); font-size: 17px; font-weight: 650; text-anchor: middle }
.over text { fill: var(--alarm) }
