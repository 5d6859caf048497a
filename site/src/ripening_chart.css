.ripening { display: flex; flex-wrap: wrap; align-items: start; gap: 1rem 2.5rem; margin-top: 0.5rem }
.plot { flex: 4 1 20rem; display: grid; grid-template-columns: auto minmax(0, 1fr); gap: 0.5rem 0.75rem }
.scale, .days { color: var(--muted-foreground); font-size: 0.75rem; line-height: 1 }
.scale { display: grid; align-content: space-between; margin-block: -0.5em; text-align: end }
.days { grid-column: 2; display: flex; flex-wrap: wrap; justify-content: space-between }
.days input { flex: none; width: calc(100% + 1rem); max-width: none; margin-inline: -0.5rem }

svg { width: 100%; height: 15rem; overflow: visible }
line, polyline, path { vector-effect: non-scaling-stroke }
.grid { stroke: var(--border) }
.cursor { stroke: var(--muted-foreground) }
polyline { fill: none; stroke: var(--series); stroke-width: 2.5; stroke-linejoin: round }
.dashed { stroke-dasharray: 4 5; stroke-width: 1.5 }
path.beads { stroke: var(--series); stroke-width: 9; stroke-linecap: round }
.dimmed { opacity: 0.15 }

.legend { flex: 1 1 12rem }
.legend p { display: flex; align-items: center; gap: 0.5rem; padding-block: 0.3rem }
.sample { flex: none; display: grid; place-content: center; width: 1.75rem; height: 3px; background: var(--series) }
.sample.dashed { height: 2px; background: repeating-linear-gradient(to right, var(--series) 0 4px, transparent 4px 8px) }
.sample.beads::before { content: ""; width: 9px; height: 9px; border-radius: 50%; background: var(--series) }
.legend strong { margin-inline-start: auto; font-variant-numeric: tabular-nums }

.series-0 { --series: #7165e8 }
.series-1 { --series: #e07b12 }
.series-2 { --series: #0f9d84 }
.series-3 { --series: #dc4b8c }
.series-4 { --series: #2f9be0 }
.series-5 { --series: #8a9a1b }
.series-6 { --series: #c8402f }
.series-7 { --series: #8b8178 }
.series-8 { --series: #2563d8 }
.series-9 { --series: #d4aa00 }
.series-10 { --series: #2fa52f }
.series-11 { --series: #c040d8 }
.series-12 { --series: #14b8c8 }
.series-13 { --series: #99602a }
.series-14 { --series: #f58a7a }
.series-15 { --series: #5c7890 }
