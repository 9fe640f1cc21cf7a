/* The shop is as large as the window's height allows, so that nothing scrolls during a round. */
.play {
  display: grid;
  grid-template:
    "header header" auto
    "shop brief" auto
    "shop details" 1fr
    "shop advance" auto
    / minmax(0, max(22rem, (100dvh - 6rem) * 828 / 628)) 22rem;
  gap: 0.75rem 1.5rem;
  justify-content: center;
  padding: 0.75rem 1.5rem 1.25rem;
}

header { grid-area: header; display: flex; align-items: center; gap: 0.25rem 1.25rem; min-height: 2.75rem }
h1 { margin: 0; font-size: 1.3rem; color: var(--brass); white-space: nowrap }
.score { margin: 0 0 0 auto; color: var(--muted-foreground); white-space: nowrap }
.score b { color: var(--cream); font-size: 1.25rem; font-variant-numeric: tabular-nums }
.practicing { margin: 0 auto 0 0; color: var(--cream); font-size: 1.1rem; font-weight: 600 }

.tools { display: flex }

.progress { display: flex; gap: 0.4rem; flex: 0 1 23rem; margin: 0; padding: 0; list-style: none }
.progress li { flex: 1; margin: 0; padding-block: 5px 3px; border-bottom: 3px solid transparent }
.progress svg { display: block; width: 100% }
.progress .pair-waiting { opacity: 0.3; filter: grayscale(1) }
.progress .pair-current { border-color: var(--cream) }
.progress .pair-flawless { border-color: var(--saved) }
.progress .pair-flawed { border-bottom: 3px dotted var(--statue) }

.shop { grid-area: shop; align-self: start }

/* A finger tries spots on the floor now, so it mustn't scroll the page. */
.shop.in-review { touch-action: pinch-zoom }

.shutter {
  aspect-ratio: 828 / 628;
  border-radius: 14px;
  background: repeating-linear-gradient(#35564f 0, #29453f 26px, #152926 28px, #152926 30px);
}

.brief {
  grid-area: brief;
  display: grid;
  grid-template-columns: 5.5rem 1fr;
  gap: 0.4rem 0.8rem;
  align-items: center;
  padding: 0.8rem 0.9rem;
  border: 1px solid var(--border);
  border-radius: 14px;
  background: var(--card);
}

hgroup > * { margin: 0 }
h2 { font-size: 1.3rem }
.unbroken { white-space: nowrap }
.limit { margin-top: 0.25rem; color: var(--cream); font-size: 0.92rem }
.limit b { padding: 0.15em 0.45em; border-radius: 6px; background: var(--cream); color: var(--ink); white-space: nowrap }

.clock { grid-column: 1 / -1; display: flex; align-items: center; gap: 0.5rem; color: var(--brass) }
.clock b { width: 2.8rem; font-size: 1.2rem; line-height: 1.2; text-align: right; font-variant-numeric: tabular-nums }
.clock.urgent { color: var(--statue) }
.clock.stopped { color: var(--muted-foreground) }
.fuse { flex: 1; border-radius: 4px; background: var(--ink); overflow: hidden }
.fuse div { height: 8px; background: currentColor }

.details { grid-area: details; contain: size; min-height: 4rem; overflow-y: auto }
.steps { grid-area: advance; display: flex; gap: 0.6rem }
.steps button { height: 3.25rem }
.advance { flex: 1; font-size: 1.15rem; font-weight: 700 }

.tracing { padding: 0.5rem 0.9rem; border: 1px dashed var(--border); border-radius: var(--radius); font-size: 0.9rem }
.tracing p { margin: 0; line-height: 1.35 }
.tracing [role="status"] { align-content: center; min-height: 2.7em }
.tracing .unlit { color: var(--wasted); font-weight: 700 }
.tracing .caveat { margin-top: 0.25rem; color: var(--muted-foreground) }

.pile { padding: 0.5rem 0.9rem }
.pile h3 { margin: 0; font-size: 1.2rem }
.pile p { margin: 0; color: var(--muted-foreground); font-size: 0.95rem }
.pile.short p { color: var(--wasted) }
.pile.short .folds { animation: shake 0.3s }
.folds { display: flex; gap: 0.3rem; margin-block: 0.6rem }
.folds svg { width: 2.9rem; min-width: 0; fill: var(--blindfold); stroke: white; stroke-width: 1.2 }
.folds .given { fill: none; opacity: 0.35; stroke-dasharray: 3 2 }

@keyframes shake {
  25% { translate: -6px 0 }
  75% { translate: 6px 0 }
}

@media (max-width: 62rem) {
  h1 { position: absolute; clip-path: inset(50%) }
}

/* On a phone that's on its side, this leaves room for the pile under the words about tracing. */
@media (max-height: 30rem) {
  .play:has(.practicing) .brief { grid-template-columns: 2.8rem 1fr; padding-block: 0.3rem }
  .play:has(.practicing) h2 { position: absolute; clip-path: inset(50%) }
}

@media (max-width: 40rem), (orientation: portrait) {
  .play {
    grid-template: "header" "brief" "shop" "advance" "details" / minmax(0, 50rem);
    gap: 0.6rem;
    padding: 0.25rem 0.5rem 1rem;
  }

  header { gap: 0.6rem }
  .progress { gap: 0.2rem }
  .brief { grid-template-columns: 4.2rem 1fr; padding-block: 0.5rem }
  .details { contain: none }
}
