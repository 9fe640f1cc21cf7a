/* The shop is as large as the window allows, and the details scroll in what's left. So the page
   can't scroll during a round, in any window of at least 568 × 270 or 320 × 454.

   There are four layouts, since a window is either side by side or stacked, and either roomy or
   tight:

                   Roomy                                 Tight
     Side by side  A laptop, 1280 × 760                  A phone on its side, 844 × 390
     Stacked       A tall phone or a tablet, 390 × 800   A short phone, 375 × 553

   The look comes first, and is the roomy one. The queries that choose a layout follow it, and then
   three trims. The order of the queries doesn't matter. A rem is usually 16 pixels. */
.play {
  /* The width and height of the drawing in stage.stet, which is the floor of 800 × 600 cm with a
     wall of 14 cm all round. */
  --shop-shape: 828 / 628;

  /* When they're side by side, the shop has the height that the header and the margins leave. */
  --shop-width: calc((100dvh - 6rem) * var(--shop-shape));
  --panel-width: 22rem;

  display: grid;
  gap: var(--roomy-gap);
  justify-content: center;
  padding: var(--roomy-padding);
}

header { grid-area: header; display: flex; align-items: center; gap: 0.25rem 1.25rem; min-height: 2.75rem }
h1 { margin: 0; font-size: 1.3rem; color: var(--brass); white-space: nowrap }
.score { margin: 0 0 0 auto; color: var(--muted-foreground); white-space: nowrap }
.score b { color: var(--cream); font-size: 1.25rem; font-variant-numeric: tabular-nums }
.practicing { margin: 0 auto 0 0; color: var(--cream); font-size: 1.1rem; font-weight: 600 }

.tools { display: flex }

.progress { display: flex; gap: 0.4rem; flex: 0 1 23rem; margin: 0; padding: 0; list-style: none }
.progress li { flex: 1; margin: 0; padding-block: 5px 3px; border-bottom: 3px solid transparent }
.progress svg { display: block; width: 100% }
.progress .pair-waiting { opacity: 0.3; filter: grayscale(1) }
.progress .pair-current { border-color: var(--cream) }
.progress .pair-flawless { border-color: var(--saved) }
.progress .pair-flawed { border-bottom: 3px dotted var(--statue) }

.shop { grid-area: shop; align-self: start }

/* A finger tries spots on the floor now, so it mustn't scroll the page. */
.shop.in-review { touch-action: pinch-zoom }

.shutter {
  aspect-ratio: var(--shop-shape);
  border-radius: 14px;
  background: repeating-linear-gradient(#35564f 0, #29453f 26px, #152926 28px, #152926 30px);
}

.brief {
  grid-area: brief;
  display: grid;
  grid-template-columns: 5.5rem 1fr;
  gap: 0.4rem 0.8rem;
  align-items: center;
  padding: var(--roomy-brief-padding);
  border: 1px solid var(--border);
  border-radius: 14px;
  background: var(--card);
}

hgroup > * { margin: 0 }
h2 { font-size: 1.3rem }
.unbroken { white-space: nowrap }
.limit { margin-top: 0.25rem; color: var(--cream); font-size: 0.92rem }
.limit b { padding: 0.15em 0.45em; border-radius: 6px; background: var(--cream); color: var(--ink); white-space: nowrap }

.clock { grid-column: 1 / -1; display: flex; align-items: center; gap: 0.5rem; color: var(--brass) }
.clock b { width: 2.8rem; font-size: 1.2rem; line-height: 1.2; text-align: right; font-variant-numeric: tabular-nums }
.clock.urgent { color: var(--statue) }
.clock.stopped { color: var(--muted-foreground) }
.fuse { flex: 1; border-radius: 4px; background: var(--ink); overflow: hidden }
.fuse div { height: 8px; background: currentColor }

.details { grid-area: details; contain: size; min-height: 4rem; overflow-y: auto }
.steps { grid-area: advance; display: flex; gap: 0.6rem }
.steps button { height: 3.25rem }
.advance { flex: 1; font-size: 1.15rem; font-weight: 700 }

.tracing { padding: 0.5rem 0.9rem; border: 1px dashed var(--border); border-radius: var(--radius); font-size: 0.9rem }
.tracing p { margin: 0; line-height: 1.35 }
.tracing [role="status"] { align-content: center; min-height: 2.7em }
.tracing .unlit { color: var(--wasted); font-weight: 700 }
.tracing .caveat { margin-top: 0.25rem; color: var(--muted-foreground) }

.pile { padding: 0.5rem 0.9rem }
.pile h3 { margin: 0; font-size: 1.2rem }
.pile p { margin: 0; color: var(--muted-foreground); font-size: 0.95rem }
.pile.short p { color: var(--wasted) }
.pile.short .folds { animation: shake 0.3s }
.folds { display: flex; gap: 0.3rem; margin-block: 0.6rem }
.folds svg { width: 2.9rem; min-width: 0; fill: var(--blindfold); stroke: white; stroke-width: 1.2 }
.folds .given { fill: none; opacity: 0.35; stroke-dasharray: 3 2 }

@keyframes shake {
  25% { translate: -6px 0 }
  75% { translate: 6px 0 }
}

/* SIDE BY SIDE, in a window that's wider than it's tall. 35.5rem is 568 pixels, the width of the
   smallest phone that's on its side. */
@media (orientation: landscape) and (width >= 35.5rem) {
  .play {
    --roomy-gap: 0.75rem 1.5rem;
    --roomy-padding: 0.75rem 1.5rem 1.25rem;
    --roomy-brief-padding: 0.8rem 0.9rem;

    grid-template:
      "header header" auto
      "shop brief" auto
      "shop details" 1fr
      "shop advance" auto
      / minmax(0, var(--shop-width)) var(--panel-width);

    /* This is the height that a roomy panel needs, even beside a small shop. */
    min-height: min(100dvh, 36rem);
  }

  /* The narrowest panels, of under 20rem, have room for the limit and the clock, but not for the
     portrait too. */
  @media (width < 44rem) {
    .face { display: none }
  }
}

/* STACKED, in any other window. */
@media (orientation: portrait), (width < 35.5rem) {
  .play {
    --roomy-gap: 0.6rem;
    --roomy-padding: 0.25rem 0.5rem 0;
    --roomy-brief-padding: 0.5rem 0.9rem;

    /* What the shop leaves for the rest. When they're tight, the header, the brief and the main
       button take nearly 11rem, and the remainder is about two lines of details. */
    --rest-height: 13.5rem;

    /* Where even that doesn't fit, the shop keeps this much. It never fills the window, since a
       finger on it can't scroll a review. */
    --least-shop-height: min(14rem, 60dvh);

    grid-template: "header" "brief" "shop" "advance" "details" 1fr / minmax(0, 50rem);
    min-height: 100dvh;
  }

  header { gap: 0.6rem }
  .progress { gap: 0.2rem }
  .brief { grid-template-columns: 4.2rem 1fr }
  .details { min-height: 1rem }

  .shop {
    justify-self: center;
    width: min(100%, max(100dvh - var(--rest-height), var(--least-shop-height)) * var(--shop-shape));
  }

  /* A review scrolls with the page, which is back at its top as soon as the next round fits it. */
  .in-review + .details { contain: none; padding-bottom: 1rem }

  /* No round fits a window that's narrow and under 448 pixels high, so the whole page scrolls. */
  @media (width < 35.5rem) and (height < 28rem) {
    .details { contain: none }
  }
}

/* TIGHT, where everything else gives up room before the shop does. Each line is a kind of window:

   1. It's no higher than the 36rem that a roomy panel needs.
   2. It's no higher than the 39rem that a roomy stack needs on a phone. That's 16rem for the header,
      the brief and the main button, 19rem for the shop and 4rem for details.
   3. It's higher, but so wide for its height that a stacked shop would crowd out the rest. The
      largest stacked shop is 38rem high, so past 60rem a roomy stack always fits.

   The last two also cover a window that's side by side, up to 60rem wide. Past that, a roomy panel
   still leaves the shop over half of the width. */
@media (height <= 36rem),
  (width <= 60rem) and (height <= 39rem),
  (width <= 60rem) and (height <= 60rem) and (aspect-ratio >= 2 / 3) {
  .play {
    /* The header and the margins now take only 3.5rem. The 12rem is for a window that's too low. */
    --shop-width: max(12rem, (100dvh - 3.5rem) * var(--shop-shape));
    --panel-width: clamp(15rem, 44vw, 22rem);

    gap: 0.3rem 0.5rem;
    padding: 0 0.5rem 0.3rem;
  }

  .brief { display: flex; gap: 0.4rem; padding: 0.2rem 0.5rem }
  .face { flex: 0 0 2.5rem }
  hgroup { flex: 1 }
  .eyebrow { letter-spacing: 0.04em; line-height: 1.2 }
  h2 { font-size: 0.95rem; line-height: 1.2 }
  .limit { margin-top: 0; font-size: 0.85rem }
  .clock { flex-direction: column-reverse; align-items: stretch; gap: 0.2rem }
  .fuse { flex: none }
  .steps { gap: 0.3rem }
  .steps button { height: 2.75rem; padding-inline: 0.5rem }
  .advance { font-size: 1rem }
  .tracing, .pile { padding: 0.2rem 0.5rem }
  .pile h3 { font-size: 1.05rem }
  .folds { margin-block: 0.2rem }
}

/* A TRIM of the header. In a narrower window, the title would crowd the eight pairs, the score and
   the buttons, so it's only for screen readers. */
@media (width <= 62rem) {
  h1 { position: absolute; clip-path: inset(50%) }
}

/* A TRIM of practice, up to 480 pixels high. The pair's name goes, which leaves room for the pile
   under the words about tracing. In a stack the shop comes first, and may leave the details just
   one line. */
@media (height <= 30rem) {
  .play:has(.practicing) { --rest-height: 11.5rem }
  .play:has(.practicing) h2 { position: absolute; clip-path: inset(50%) }
}

/* A TRIM of the review, on a phone that's on its side. The panel is lower than a roomy one needs,
   and the explanation has to show with no scrolling. */
@media (orientation: landscape) and (height <= 36rem) {
  .details :global(.review) { gap: 0.25rem; margin-top: 0.25rem }
  .details :global(.review h3) { font-size: 1.05rem }
  .details :global(.explanation) { padding: 0.25rem 0.6rem; font-size: 0.9rem; line-height: 1.3 }
  .details :global(.standing), .details :global(.ledger) { order: 1 }
}
