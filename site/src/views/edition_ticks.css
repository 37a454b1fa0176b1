.ticks { display: flex; flex: none; gap: 0.1875rem }

[data-edition="lunch"] { --hue: 80 }
[data-edition="dinner"] { --hue: 280 }
[data-edition="takeout"] { --hue: 165 }

button {
  display: grid;
  flex: none;
  place-content: center;
  width: 1.75rem;
  height: 1.75rem;
  min-height: 0;
  border: 1px dashed var(--input);
  border-radius: 50%;
  color: var(--muted-foreground);
  font-size: 0.75rem;
}

button[aria-pressed="true"] {
  border: 1px solid transparent;
  background: light-dark(oklch(0.89 0.07 var(--hue)), oklch(0.42 0.07 var(--hue)));
  color: light-dark(oklch(0.35 0.09 var(--hue)), oklch(0.95 0.04 var(--hue)));
  font-weight: 700;
}

button:hover:enabled { border-color: currentColor }
button:disabled { border-color: transparent; opacity: 0.45 }
