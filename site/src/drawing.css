.drawing { display: block; max-width: 100%; max-height: 100%; margin: auto }

.sherd { --clay: #dc9a6c; --edge: #7c3a1c; --ink: #35180a }
.shade-1 { --clay: #e3a87c }
.shade-2 { --clay: #d58e5f }
.awaiting { --clay: #f3dcc8 }
.tone-partner { --clay: #e6c98f; --edge: #7a5a1a }
.tone-outlier { --clay: var(--background); --edge: var(--muted-foreground); --ink: var(--muted-foreground) }

polygon { fill: var(--clay); stroke: var(--edge); stroke-width: 1; stroke-linejoin: round }
.tone-outlier polygon { stroke-dasharray: 4 3 }
.lip { fill: none; stroke: var(--edge); stroke-width: 6; stroke-linecap: round; stroke-linejoin: round }
a { text-decoration: none }
a:hover polygon, a:focus-visible polygon { stroke-width: 3 }

text { fill: var(--ink); text-anchor: middle; font-variant-numeric: tabular-nums }
.sherd-number { font-size: 20px; font-weight: 650 }
.sherd-number.long { font-size: 14px }
.sherd-rim { font-size: 12.5px }

.arch-end { fill: var(--status-color); stroke: var(--background); pointer-events: none }
.suspect-mark { stroke: #b91c2c; stroke-width: 2; fill: white; pointer-events: none }
.suspect-mark path { stroke-width: 2.4; stroke-linecap: round }
.question-mark { stroke: #5c3a00; stroke-width: 1.2; fill: #ffd75e; pointer-events: none }
.question-mark path { fill: none; stroke-width: 2; stroke-linecap: round }
.awaiting-mark { stroke: white; fill: #35180a; pointer-events: none }
.awaiting-mark path { stroke-width: 2; stroke-linecap: round }
