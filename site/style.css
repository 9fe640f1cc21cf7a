@import "stet/look";

@palette { color: #e3b858 }

/* The page is a boutique after dark, whatever the device's theme. */
:root {
  color-scheme: dark;

  --ink: #0b1c1b;
  --cream: #f6eedb;
  --brass: #e3b858;
  --blindfold: #4527a8;
  --saved: #6fe3a1;
  --statue: #ff8a7a;
  --wasted: #ffcf5c;

  --radius: 10px;
  --font-size: 1rem;
  --font-heading: "Iowan Old Style", "Palatino Linotype", Palatino, Georgia, serif;
}

main.dark {
  --background: var(--ink);
  --foreground: var(--cream);
  --card: #122b29;
  --popover: #122b29;
  --muted: #1b3a37;
  --secondary: #24473f;
  --accent: #1b3a37;
  --muted-foreground: #a9c0b7;
  --border: #2a4d48;
  --primary: var(--brass);
  --primary-text: var(--brass);
  --primary-foreground: var(--ink);
}

main {
  display: grid;
  grid-template-columns: minmax(0, 1fr);
  align-content: start;
  min-height: 100dvh;
  background: radial-gradient(90rem 50rem at 40% 0, #173c36, var(--ink));
  outline: none;
}

h1, h2, h3 { font-family: var(--font-heading); letter-spacing: 0 }

.wave-0 { --wave: #c4f25a }
.wave-1 { --wave: #ffa53d }
.wave-2 { --wave: #ff62c0 }
.wave-3 { --wave: #7fa2ff }

.saved { --fate: var(--saved) }
.statue { --fate: var(--statue) }
.wasted { --fate: var(--wasted) }

.eyebrow {
  color: var(--muted-foreground);
  font-size: 0.75rem;
  font-weight: 600;
  letter-spacing: 0.12em;
  text-transform: uppercase;
}

@media (prefers-reduced-motion: reduce) {
  *, ::before, ::after { animation: none !important; transition: none !important }
}
