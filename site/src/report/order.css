path { fill: none; stroke: #8a7a5c; stroke-width: 1.5 }

rect { fill: var(--low) }

.high rect { fill: var(--high) }

.missed { opacity: 0.25 }

text { fill: var(--drawing-ink); font-size: 13px; text-anchor: middle }

.number { fill: white; font-weight: bold }
