.welcome {
  display: grid;
  grid-template: "pitch demo" auto "choices demo" auto / minmax(20rem, 26rem) minmax(0, 54rem);
  gap: 1.5rem 3rem;
  place-content: center;
  min-height: 100dvh;
  padding: 1.5rem 2.5rem;
  outline: none;
}

.pitch { grid-area: pitch; align-self: end }
.mascot { width: 9rem }
h1 { margin: 0.5rem 0 1.1rem; font-size: clamp(2rem, 4vw, 3.1rem); line-height: 1 }
h1 em { display: block; color: var(--brass); font-size: 1.9em }
.story { margin: 0; color: var(--muted-foreground); font-size: 1.1rem; line-height: 1.55 }

.choices { grid-area: choices; display: grid; gap: 1rem; align-content: start }
.choices p { margin: 0 }
.choices button { flex: 1; height: 3.25rem; font-size: 1.1rem; font-weight: 700 }
.choices .practice { flex-basis: 100% }
.invitation { color: var(--brass) }

.demo { grid-area: demo; align-self: center }

@media (max-width: 40rem), (orientation: portrait) {
  .welcome {
    grid-template: "pitch" "demo" "choices" / minmax(0, 44rem);
    gap: 1.1rem;
    padding: 1rem;
  }

  .mascot { float: right; width: 5.5rem }
  .story { font-size: 1rem }
}
