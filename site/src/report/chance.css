path { stroke: var(--drawing-ink) }

circle { fill: #d8ccb0; stroke: #a89a7c }

.as-good { fill: var(--gold); stroke: #6b4408 }

text { fill: var(--drawing-ink); font-size: 13px }
