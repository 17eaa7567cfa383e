.arm { transform-origin: -50px -160px }

.eyes { transform-origin: 0 -19px }

@media (prefers-reduced-motion: no-preference) {
  .head { animation: breathe 4s ease-in-out infinite }
  .eyes { animation: blink 5s infinite }
  .shouting .head { animation: bellow 0.5s ease-out }
  .arm.spinning { animation: heave 0.6s ease-in-out }
}

@keyframes breathe {
  50% { translate: 0 3px }
}

@keyframes blink {
  0%, 96%, 100% { scale: 1 }
  98% { scale: 1 0.1 }
}

@keyframes bellow {
  30% { scale: 1.18; rotate: -5deg }
}

@keyframes heave {
  20% { rotate: 45deg }
  60% { rotate: -20deg }
}
