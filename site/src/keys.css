.hints {
  display: grid;
  gap: 0.4rem;
  margin: 0.6rem 0.9rem 0;
  padding: 0.9rem 0 0;
  border-top: 1px solid var(--border);
  color: var(--muted-foreground);
  font-size: 0.88rem;
  list-style: none;
}

@media (pointer: coarse) {
  .hints { display: none }
}
