.scene {
  display: block;
  width: 100%;
  aspect-ratio: 1000 / 520;
  user-select: none;
}

.traffic { translate: 26px 112px }

.leaving { translate: 1030px 112px }

.shout path {
  fill: #fffaf0;
  stroke: #2b1c14;
  stroke-width: 3;
  stroke-linejoin: round;
}

.shout text {
  fill: #b8432f;
  font: bold 78px var(--font-heading);
  text-anchor: middle;
}

.shout .long { font-size: 62px; translate: 0 -4px }

@media (prefers-reduced-motion: no-preference) {
  .rolling { animation: arrive 1.1s ease-out }
  .leaving { animation: leave 0.9s linear }
  .shout { animation: burst 0.35s cubic-bezier(0.3, 1.8, 0.5, 1) }
}

/* A short window loses the arches before it loses the desk, but never the goods. */
@media (min-width: 641px) and (min-height: 561px) {
  .scene { max-height: max(100dvh - 16rem, 19rem) }
}

/* A phone shows part of the picture, and turns from the cart to the troll. */
@media (max-width: 640px), (max-height: 560px) {
  .scene { aspect-ratio: 590 / 520 }
  .on-troll { translate: -410px 0 }

  @media (prefers-reduced-motion: no-preference) {
    .camera { transition: translate 0.6s ease-in-out }
    .returning { animation: turn-back 1s ease-in-out }
  }
}

@keyframes arrive {
  from { translate: -580px 112px }
}

@keyframes leave {
  from { translate: 26px 112px }
}

@keyframes burst {
  from { scale: 0.3; translate: 90px 60px }
}

@keyframes turn-back {
  from { translate: -410px 0 }
}
