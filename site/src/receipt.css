.closing {
  display: grid;
  grid-template-columns: 22rem minmax(0, 50rem);
  gap: 2.5rem;
  place-content: center;
  align-items: center;
  min-height: 100dvh;
  padding: 1rem 1.5rem;
}

/* The mask tears off the bottom edge. */
.receipt {
  padding: 1.5rem 1.5rem 2rem;
  background: var(--cream);
  color: #2b2620;
  font-family: ui-monospace, "Courier New", monospace;
  text-align: center;
  outline: none;
  mask: conic-gradient(from -45deg at bottom, #0000, #000 1deg 89deg, #0000 90deg) 50% / 16px 100%;
  animation: print 0.9s steps(9);
}

.receipt p { margin: 0.3rem 0; font-size: 0.88rem }
.receipt h1 { margin: 0.5rem 0 1rem; font-size: 2rem; line-height: 1.1 }
.receipt dl { display: grid; gap: 0.25rem; margin: 0 0 0.9rem; padding-block: 0.8rem; border-block: 2px dashed #2b262055 }
.receipt dl div { display: flex; justify-content: space-between }
.receipt dt, .receipt dd { margin: 0; color: inherit; font: inherit }
.receipt .total { margin-top: 0.4rem; font-size: 1.5rem; font-weight: 700 }

.farewell { display: grid; grid-template-columns: 1fr 1fr; gap: 0.4rem 0.6rem; margin-top: 1rem }
.farewell :global(button) { height: 2.9rem }
.farewell p, .farewell .ghost, .farewell :global(.practice) { grid-column: 1 / -1 }
.farewell p { margin: 0; font-size: 0.88rem; text-align: center; white-space: pre-line }

.shops { display: grid; grid-template-columns: repeat(3, minmax(0, 1fr)); gap: 0.9rem }
figure { margin: 0 }
figcaption { display: flex; justify-content: space-between; margin-top: 0.25rem; color: var(--muted-foreground); font-size: 0.85rem }
.flawless { color: var(--saved) }

/* A snapshot is too small for marks and numbers, so an outcome is just its ring. */
.shops figure :global(.outcome), .shops figure :global(.tag) { display: none }

.eye-test h2 { margin: 0 0 0.5rem; font-size: 1.15rem }
.eye-test p { display: flex; flex-wrap: wrap; justify-content: space-between; margin: 0 0 0.55rem; color: var(--wave); font-size: 0.88rem }
.pips { display: flex; gap: 2px; width: 100% }
.pips i { flex: 1; height: 8px; border-radius: 2px; background: var(--wave); opacity: 0.2 }
.pips .lit { opacity: 1 }

@keyframes print {
  from { clip-path: inset(0 0 100%) }
  to { clip-path: inset(0) }
}

@media (max-width: 56rem) {
  .closing { grid-template-columns: minmax(0, 30rem); gap: 1rem; padding: 1rem }
  .shops { grid-template-columns: repeat(2, minmax(0, 1fr)) }
  .eye-test { grid-area: 1 / 1 / auto / -1 }
}
