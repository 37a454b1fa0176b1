.design { display: grid; grid-template-columns: 1fr 1fr; gap: 1rem }
.design > * { grid-column: span 2; min-width: 0; margin: 0 }
.design > .half { grid-column: span 1 }

h2 { color: var(--primary-text); font: bold 1.1875rem var(--menu-serif) }
h2:not(:first-child) { padding-top: 1rem; border-top: 1px solid var(--border) }

.choices { display: flex; flex-wrap: wrap; align-items: center; gap: 0.5rem; min-height: 2rem }
.choices [aria-pressed="true"] { box-shadow: 0 0 0 2px var(--background), 0 0 0 4px var(--primary-text) }
.ink { width: 1.625rem; height: 1.625rem; min-height: 0; border: 1px solid var(--border); border-radius: 50% }

.typeface {
  flex: 1;
  justify-content: center;
  padding: 0.75rem 0;
  border: 1px solid var(--border);
  border-radius: var(--radius);
  background: var(--card);
  text-align: center;
}

[data-typeface="classic"] { font: bold 1.125rem / 1.5rem var(--menu-serif) }
[data-typeface="modern"] { font: bold 1rem / 1.5rem var(--menu-sans) }
[data-typeface="typewriter"] { font: bold 0.9375rem / 1.5rem var(--menu-mono) }
