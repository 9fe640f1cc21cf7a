.stage {
  position: relative;
  container-type: inline-size;
  user-select: none;
  touch-action: pan-y pinch-zoom;
}

.stage > svg { display: block; width: 100% }

.behind-statues { opacity: 0.5 }

.probe { fill: #fff2; stroke: var(--cream); stroke-width: 2 }

.targets, .targets svg { position: absolute; inset: 0; width: 100%; height: 100%; pointer-events: none }

/* A band is as wide as a finger, however small the shop is drawn. */
.band {
  fill: none;
  stroke: transparent;
  stroke-width: 44px;
  stroke-linecap: round;
  vector-effect: non-scaling-stroke;
  pointer-events: stroke;
  cursor: pointer;
  -webkit-tap-highlight-color: transparent;
}

/* A letter lies over the shoppers, whose unseen margins would otherwise take its taps. */
.letter {
  position: absolute;
  z-index: 1;
  display: block;
  width: 1.5em;
  height: 1.5em;
  min-height: 0;
  padding: 0;
  border-radius: 0.3em;
  background: #0d5f8c;
  color: white;
  font: 700 max(10px, 1.7cqw) / 1.5 var(--font-sans);
  text-align: center;
  translate: -50% -50%;
  pointer-events: auto;
  cursor: pointer;
}

.letter[aria-pressed="true"] { background: white; color: #0d5f8c; box-shadow: 0 0 0 2px #0d5f8c }
.letter:focus-visible { outline: 3px solid #2b7fff }

/* A figure's picture is 72 of the drawing's 828 units wide. */
.shopper {
  position: absolute;
  display: block;
  width: 8.7cqw;
  height: 8.7cqw;
  min-height: 0;
  padding: 0;
  border-radius: 50%;
  background: none;
  translate: -50% -50%;
  transition: scale 0.12s, opacity 0.2s;
  cursor: pointer;
}

/* This gives a finger more to hit. */
.shopper::before { content: ""; position: absolute; inset: -1.6cqw; border-radius: 50% }

.shopper.faded { opacity: 0.45 }
.shopper:focus-visible { outline: 3px solid #2b7fff }

@media (hover: hover) {
  .shopper:hover { scale: 1.1 }
}

.tag {
  position: absolute;
  top: 66%;
  left: 0;
  z-index: 1;
  width: 1.45em;
  border-radius: 50%;
  background: var(--ink);
  color: var(--cream);
  font: 700 max(9px, 1.5cqw) / 1.45 var(--font-sans);
  text-align: center;
}

.outcome {
  position: absolute;
  bottom: 88%;
  left: 50%;
  display: flex;
  align-items: center;
  gap: 0.15em;
  padding: 0 0.55em;
  border-radius: 1em;
  background: var(--fate);
  color: var(--ink);
  font: 700 max(9px, 1.5cqw) / 1.5 var(--font-sans);
  white-space: nowrap;
  pointer-events: none;
  translate: -50% 0;
  animation: rise 0.3s ease-out;
}

.ring { display: none; position: absolute; inset: -0.7cqw; border: 2px solid var(--fate); border-radius: 50%; pointer-events: none }

/* Words can't shrink with the shop any further, so they give way to a ring and a mark. Both keep
   within 43 cm of their shopper, where the designer puts no mirror and nobody else. */
@container (width < 600px) {
  .ring { display: block }

  .outcome {
    inset: 5.5cqw auto auto 5.5cqw;
    gap: 0;
    justify-content: center;
    width: 3cqw;
    height: 3cqw;
    padding: 0;
    border-radius: 50%;
    font-size: 0;
    translate: none;
    animation: none;
  }

  .outcome :global(svg) { width: 2.6cqw; height: 2.6cqw; stroke-width: 4 }
}

@keyframes rise {
  from { opacity: 0; transform: translateY(80%) scale(0.6) }
}
