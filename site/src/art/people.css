.figure { display: block; width: 100%; height: auto; overflow: visible }
.coat, .head { stroke: #0005; stroke-width: 1.2 }
.eyes { stroke: #231a18; stroke-width: 3.6; stroke-linecap: round }
.line { fill: none; stroke: #33261f; stroke-width: 1.5; stroke-linecap: round }

.blindfold {
  fill: var(--blindfold);
  stroke: #fff;
  stroke-width: 1.2;
  stroke-linejoin: round;
  animation: tie 0.18s ease-out;
}

.stone { animation: shudder 0.4s }
.stone .body { filter: grayscale(1) contrast(0.45) brightness(1.2) }
.plinth { fill: #565b61; stroke: #9aa0a6; stroke-width: 2 }
.stare { fill: #e4e4e4; stroke: #444; stroke-width: 1.2 }
.gasp { fill: #444 }

@keyframes tie {
  from { transform: scale(1.7, 1.3); opacity: 0 }
}

@keyframes shudder {
  25% { transform: scale(1.3) rotate(-7deg) }
  60% { transform: scale(1.1) rotate(5deg) }
}
