@import "stet/look";

@palette { color: #e3b858 }

/* The page is a boutique after dark, whatever the device's theme. */
:root {
  color-scheme: dark;

  --ink: #0b1c1b;
  --cream: #f6eedb;
  --brass: #e3b858;
  --blindfold: #4527a8;

  --background: var(--ink);
  --foreground: var(--cream);
  --card: #122b29;
  --popover: #122b29;
  --muted: #1b3a37;
  --accent: #1b3a37;
  --muted-foreground: #a9c0b7;
  --border: #2a4d48;
  --primary: var(--brass);
  --primary-foreground: var(--ink);

  --radius: 10px;
  --font-size: 1rem;
  --font-heading: "Iowan Old Style", "Palatino Linotype", Palatino, Georgia, serif;
}

body {
  min-height: 100dvh;
  background: radial-gradient(90rem 50rem at 40% 0, #173c36, var(--ink)) no-repeat var(--ink);
}

@media (prefers-reduced-motion: reduce) {
  *, ::before, ::after { animation: none !important; transition: none !important }
}
