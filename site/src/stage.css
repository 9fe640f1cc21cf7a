.stage {
  position: relative;
  container-type: inline-size;
  user-select: none;
  touch-action: pan-y pinch-zoom;
}

.stage > svg { display: block; width: 100% }

.behind-statues { opacity: 0.5 }

.probe { fill: #fff2; stroke: var(--cream); stroke-width: 2 }

/* A figure's picture is 72 of the drawing's 828 units wide. */
.shopper {
  position: absolute;
  display: block;
  width: 8.7cqw;
  height: 8.7cqw;
  min-height: 0;
  padding: 0;
  border-radius: 50%;
  background: none;
  translate: -50% -50%;
  transition: scale 0.12s, opacity 0.2s;
  cursor: pointer;
}

/* This gives a finger more to hit. */
.shopper::before { content: ""; position: absolute; inset: -1.6cqw; border-radius: 50% }

.shopper.faded { opacity: 0.45 }
.shopper:focus-visible { outline: 3px solid #2b7fff }

@media (hover: hover) {
  .shopper:hover { scale: 1.1 }
}

.tag {
  position: absolute;
  top: 66%;
  left: 0;
  width: 1.45em;
  border-radius: 50%;
  background: var(--ink);
  color: var(--cream);
  font: 700 max(9px, 1.5cqw) / 1.45 var(--font-sans);
  text-align: center;
}

.outcome {
  position: absolute;
  bottom: 88%;
  left: 50%;
  display: flex;
  align-items: center;
  gap: 0.15em;
  padding: 0 0.55em;
  border-radius: 1em;
  background: var(--fate);
  color: var(--ink);
  font: 700 max(9px, 1.5cqw) / 1.5 var(--font-sans);
  white-space: nowrap;
  pointer-events: none;
  translate: -50% 0;
  animation: rise 0.3s ease-out;
}

@keyframes rise {
  from { opacity: 0; transform: translateY(80%) scale(0.6) }
}
