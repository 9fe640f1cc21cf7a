/* The shop is as large as the window allows, and the details scroll in what's left. So the page
   can't scroll during a round, in any window of at least 568 × 270 or 320 × 454. */
.play {
  --shop-width: calc((100dvh - 6rem) * 828 / 628);
  --panel-width: 22rem;

  display: grid;
  grid-template:
    "header header" auto
    "shop brief" auto
    "shop details" 1fr
    "shop advance" auto
    / minmax(0, var(--shop-width)) var(--panel-width);
  gap: 0.75rem 1.5rem;
  justify-content: center;
  min-height: min(100dvh, 36rem);
  padding: 0.75rem 1.5rem 1.25rem;
}

header { grid-area: header; display: flex; align-items: center; gap: 0.25rem 1.25rem; min-height: 2.75rem }
h1 { margin: 0; font-size: 1.3rem; color: var(--brass); white-space: nowrap }
.score { margin: 0 0 0 auto; color: var(--muted-foreground); white-space: nowrap }
.score b { color: var(--cream); font-size: 1.25rem; font-variant-numeric: tabular-nums }
.practicing { margin: 0 auto 0 0; color: var(--cream); font-size: 1.1rem; font-weight: 600 }

.tools { display: flex }

.progress { display: flex; gap: 0.4rem; flex: 0 1 23rem; margin: 0; padding: 0; list-style: none }
.progress li { flex: 1; margin: 0; padding-block: 5px 3px; border-bottom: 3px solid transparent }
.progress svg { display: block; width: 100% }
.progress .pair-waiting { opacity: 0.3; filter: grayscale(1) }
.progress .pair-current { border-color: var(--cream) }
.progress .pair-flawless { border-color: var(--saved) }
.progress .pair-flawed { border-bottom: 3px dotted var(--statue) }

.shop { grid-area: shop; align-self: start }

/* A finger tries spots on the floor now, so it mustn't scroll the page. */
.shop.in-review { touch-action: pinch-zoom }

.shutter {
  aspect-ratio: 828 / 628;
  border-radius: 14px;
  background: repeating-linear-gradient(#35564f 0, #29453f 26px, #152926 28px, #152926 30px);
}

.brief {
  grid-area: brief;
  display: grid;
  grid-template-columns: 5.5rem 1fr;
  gap: 0.4rem 0.8rem;
  align-items: center;
  padding: 0.8rem 0.9rem;
  border: 1px solid var(--border);
  border-radius: 14px;
  background: var(--card);
}

hgroup > * { margin: 0 }
h2 { font-size: 1.3rem }
.unbroken { white-space: nowrap }
.limit { margin-top: 0.25rem; color: var(--cream); font-size: 0.92rem }
.limit b { padding: 0.15em 0.45em; border-radius: 6px; background: var(--cream); color: var(--ink); white-space: nowrap }

.clock { grid-column: 1 / -1; display: flex; align-items: center; gap: 0.5rem; color: var(--brass) }
.clock b { width: 2.8rem; font-size: 1.2rem; line-height: 1.2; text-align: right; font-variant-numeric: tabular-nums }
.clock.urgent { color: var(--statue) }
.clock.stopped { color: var(--muted-foreground) }
.fuse { flex: 1; border-radius: 4px; background: var(--ink); overflow: hidden }
.fuse div { height: 8px; background: currentColor }

.details { grid-area: details; contain: size; min-height: 4rem; overflow-y: auto }
.steps { grid-area: advance; display: flex; gap: 0.6rem }
.steps button { height: 3.25rem }
.advance { flex: 1; font-size: 1.15rem; font-weight: 700 }

.tracing { padding: 0.5rem 0.9rem; border: 1px dashed var(--border); border-radius: var(--radius); font-size: 0.9rem }
.tracing p { margin: 0; line-height: 1.35 }
.tracing [role="status"] { align-content: center; min-height: 2.7em }
.tracing .unlit { color: var(--wasted); font-weight: 700 }
.tracing .caveat { margin-top: 0.25rem; color: var(--muted-foreground) }

.pile { padding: 0.5rem 0.9rem }
.pile h3 { margin: 0; font-size: 1.2rem }
.pile p { margin: 0; color: var(--muted-foreground); font-size: 0.95rem }
.pile.short p { color: var(--wasted) }
.pile.short .folds { animation: shake 0.3s }
.folds { display: flex; gap: 0.3rem; margin-block: 0.6rem }
.folds svg { width: 2.9rem; min-width: 0; fill: var(--blindfold); stroke: white; stroke-width: 1.2 }
.folds .given { fill: none; opacity: 0.35; stroke-dasharray: 3 2 }

@keyframes shake {
  25% { translate: -6px 0 }
  75% { translate: 6px 0 }
}

@media (max-width: 62rem) {
  h1 { position: absolute; clip-path: inset(50%) }
}

/* On a short screen, this leaves room for the pile under the words about tracing. */
@media (max-height: 30rem) {
  .play:has(.practicing) { --rest-height: 11.5rem }
  .play:has(.practicing) h2 { position: absolute; clip-path: inset(50%) }
}

@media (width < 35.5rem), (orientation: portrait) {
  .play {
    --rest-height: 13.5rem;

    grid-template: "header" "brief" "shop" "advance" "details" 1fr / minmax(0, 50rem);
    gap: 0.6rem;
    min-height: 100dvh;
    padding: 0.25rem 0.5rem 0;
  }

  header { gap: 0.6rem }
  .progress { gap: 0.2rem }
  .brief { grid-template-columns: 4.2rem 1fr; padding-block: 0.5rem }
  .details { min-height: 1rem }

  /* The shop never fills the window, since a finger on it can't scroll a review. */
  .shop { justify-self: center; width: min(100%, max(100dvh - var(--rest-height), min(14rem, 60dvh)) * 828 / 628) }

  /* A review scrolls with the page, which is back at its top as soon as the next round fits it. */
  .in-review + .details { contain: none; padding-bottom: 1rem }
}

/* Where room is short, everything else tightens before the shop does. */
@media (height <= 36rem),
  (width <= 60rem) and (height <= 39rem),
  (width <= 60rem) and (height <= 60rem) and (aspect-ratio >= 2 / 3) {
  .play {
    --shop-width: max(12rem, (100dvh - 3.5rem) * 828 / 628);
    --panel-width: clamp(15rem, 44vw, 22rem);

    gap: 0.3rem 0.5rem;
    padding: 0 0.5rem 0.3rem;
  }

  .brief { display: flex; gap: 0.4rem; padding: 0.2rem 0.5rem }
  .face { flex: 0 0 2.5rem }
  hgroup { flex: 1 }
  .eyebrow { letter-spacing: 0.04em; line-height: 1.2 }
  h2 { font-size: 0.95rem; line-height: 1.2 }
  .limit { margin-top: 0; font-size: 0.85rem }
  .clock { flex-direction: column-reverse; align-items: stretch; gap: 0.2rem }
  .fuse { flex: none }
  .steps { gap: 0.3rem }
  .steps button { height: 2.75rem; padding-inline: 0.5rem }
  .advance { font-size: 1rem }
  .tracing, .pile { padding: 0.2rem 0.5rem }
  .pile h3 { font-size: 1.05rem }
  .folds { margin-block: 0.2rem }
}

/* The narrowest panel has room for the limit and the clock, but not for the portrait too. */
@media (35.5rem <= width < 44rem) and (orientation: landscape) {
  .face { display: none }
}

/* No round fits a window that's this small, so the whole page scrolls. */
@media (width < 35.5rem) and (height < 28rem) {
  .details { contain: none }
}
