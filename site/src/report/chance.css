path { stroke: #6b5d4a }

circle { fill: #d8ccb0; stroke: #a89a7c }

.as-good { fill: var(--gold); stroke: #6b4408 }

text { fill: #6b5d4a; font-size: 13px }
