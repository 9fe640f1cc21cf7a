/* play.css has the layouts, and tightens a review on a phone that's on its side. */
.review { display: grid; gap: 0.5rem; margin-top: 0.8rem; animation: appear 0.3s }
h3 { margin: 0; font-size: 1.3rem }
.standing { margin: 0; color: var(--brass); font-size: 0.95rem }

.ledger { display: grid; gap: 0.1rem; margin: 0; font-size: 0.92rem }
.ledger div { display: flex; justify-content: space-between }
.ledger dt { display: flex; align-items: center; gap: 0.4rem; color: var(--muted-foreground); font: inherit }
.ledger dd { margin: 0; color: var(--saved); font-variant-numeric: tabular-nums }
.ledger .loss { color: var(--statue) }
.totaled div:last-child { margin-top: 0.2rem; padding-top: 0.25rem; border-top: 1px solid var(--border); font-weight: 700 }

.key { display: grid; place-content: center; width: 1rem; height: 1rem; border-radius: 50%; background: var(--fate); color: var(--ink) }
.key :global(svg) { width: 0.8rem; height: 0.8rem; stroke-width: 4 }

.explanation {
  align-content: center;
  min-height: 4rem;
  margin: 0;
  padding: 0.45rem 0.8rem;
  border: 1px dashed var(--border);
  border-radius: var(--radius);
  color: var(--muted-foreground);
  font-size: 0.95rem;
}

.explanation.asked { border-color: transparent; background: var(--cream); color: var(--ink) }

.waves { display: flex; gap: 0.3rem }

.waves button {
  flex: 1;
  display: block;
  padding: 0.55rem 0;
  border-top: 4px solid var(--wave);
  border-radius: 3px 3px 8px 8px;
  background: color-mix(in srgb, var(--wave) 14%, transparent);
  color: var(--wave);
  font-size: 0.82rem;
  font-weight: 600;
  text-align: center;
  opacity: 0.4;
  transition: opacity 0.3s;
}

.waves button[aria-pressed="true"] { opacity: 1 }

@keyframes appear {
  from { opacity: 0 }
}
