.briefing { width: 43rem; max-width: calc(100vw - 1rem); max-height: calc(100dvh - 1rem) }
h2 { margin: 0 0 0.8rem; color: var(--brass); font-size: 1.6rem }

.lessons { display: grid; grid-template-columns: 1fr 1fr; gap: 0.9rem }
.reach { grid-column: 1 / -1 }
figure { margin: 0 }
figure > :global(svg) { display: block; width: 100%; border-radius: var(--radius); background: #1f282b }
figcaption { margin-top: 0.4rem; color: var(--muted-foreground); font-size: 0.92rem; line-height: 1.4 }
figcaption b { color: var(--cream) }

footer { display: flex; flex-wrap: nowrap }
footer button { height: 2.9rem }
footer .primary { flex: 0 1 14rem; margin-left: auto; font-size: 1.05rem; font-weight: 700 }
