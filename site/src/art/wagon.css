/* The tarp rolls up, but drops at once, so that the glimpse ends when it should. */
.tarp.open {
  scale: 1 0.02;
  transition: scale 0.18s ease-out;
}

@media (prefers-reduced-motion: no-preference) {
  .place { transition: translate 0.8s ease-in-out }

  :global(.rolling) .cart-wheel { animation: roll 1.1s ease-out }

  :global(.rolling) .leg {
    transform-box: fill-box;
    transform-origin: top;
    animation: trot 0.275s ease-in-out 4;
  }

  :global(.rolling) .leg.far { animation-direction: reverse }
}

@keyframes roll {
  from { rotate: -720deg }
}

@keyframes trot {
  25% { rotate: 16deg }
  75% { rotate: -16deg }
}
