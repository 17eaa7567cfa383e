.tug { grid-column: 1 / -1; width: 100% }

.track { stroke: var(--rule); stroke-width: 1.5 }

.worth { stroke: var(--drawing-ink); stroke-dasharray: 3 3 }

text { fill: var(--drawing-ink); font-size: 13px }

.middle { text-anchor: middle }
.before { text-anchor: end }

.low { color: var(--low) }
.high { color: var(--high) }

.rope { fill: currentColor }

.rope line { stroke: currentColor; stroke-width: 2 }

.rope text {
  fill: currentColor;
  stroke: #fffcf4;
  stroke-width: 6;
  paint-order: stroke;
  font-size: 15px;
  font-weight: bold;
}
