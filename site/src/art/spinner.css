text {
  fill: #fffaf0;
  stroke: none;
  font: bold 20px var(--font-heading);
  text-anchor: middle;
}

@media (prefers-reduced-motion: no-preference) {
  .disc { transition: rotate 1.7s cubic-bezier(0.2, 0.6, 0.2, 1) }
}
