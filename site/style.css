@import "stet/look";

@palette { color: #8c2635; gray: warm }

:root {
  --table: light-dark(#e7e0d5, #2a2523);

  /* These have the letter widths that the layout measures by. */
  --menu-serif: "Times New Roman", "Liberation Serif", Tinos, Times, serif;
  --menu-sans: Helvetica, Arial, "Liberation Sans", Arimo, sans-serif;
  --menu-mono: "Courier New", "Liberation Mono", Cousine, Courier, monospace;
}
