@import "stet/look";

@palette { color: #8c2635; gray: warm }

:root {
  --table: light-dark(#e7e0d5, #2a2523);
  --flag-text: light-dark(#8a4b00, #ffc670);
  --flag-fill: light-dark(#fff0d1, #45320f);

  /* These have the letter widths that the layout measures by. */
  --menu-serif: "Times New Roman", "Liberation Serif", Tinos, Times, serif;
  --menu-sans: Helvetica, Arial, "Liberation Sans", Arimo, sans-serif;
  --menu-mono: "Courier New", "Liberation Mono", Cousine, Courier, monospace;
}

/* A dietary mark, as the editor shows it. */
.code {
  padding: 0 0.4em;
  border: 1px solid;
  border-radius: 1em;
  color: var(--primary-text);
  font-size: 0.8em;
  font-weight: 700;
  line-height: 1.3;
}

.hint { margin: 0; color: var(--muted-foreground); font-size: 0.8125rem }

/* The sheets that views/printout.css asks for. The layout leaves its own margins. */
@page { margin: 0 }
@page letter { size: letter }
@page letter-wide { size: letter landscape }
@page half-letter { size: 5.5in 8.5in }
@page legal { size: legal }
@page a4 { size: A4 }
@page a4-wide { size: A4 landscape }
@page a5 { size: A5 }

/* Toasts stay clear of the zoom buttons, and of the switch at the bottom of a phone. */
.toasts { --toasts-inset: auto 1rem 4rem auto }

@media print {
  :root, body { color-scheme: light; background: white }
}
