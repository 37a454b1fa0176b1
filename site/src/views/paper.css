.paper {
  display: block;
  width: 100%;
  height: 100%;
  overflow: visible;
  font-kerning: none;
  text-rendering: geometricPrecision;
}

.sheet { fill: #fffefb; filter: drop-shadow(0 2px 5px rgb(50 30 10 / 0.25)) }

text { fill: #211d1a }
[data-face^="serif"] { font-family: var(--menu-serif) }
[data-face^="sans"] { font-family: var(--menu-sans) }
[data-face^="mono"] { font-family: var(--menu-mono) }
[data-face$="bold"] { font-weight: bold }
[data-face$="italic"] { font-style: italic }

[data-role="title"], [data-role="course"], [data-role="size"], [data-role="mark"] {
  fill: currentColor;
}

[data-role="tagline"], [data-role="continued"], [data-role="description"], [data-role="joiner"],
[data-role="footer"] {
  fill: #5b534c;
}

line { stroke: currentColor; stroke-width: 0.5 }

[data-stroke="leader"] {
  stroke: #8d847b;
  stroke-width: 0.8;
  stroke-dasharray: 0 3;
  stroke-linecap: round;
}

.outline { fill: none; stroke: currentColor; stroke-width: 0.5 }
.shade { fill: currentColor; fill-opacity: 0.06 }

.halo { fill: transparent; stroke-width: 0.8 }
.body, .masthead { cursor: pointer }
.body:hover .halo { fill: rgb(60 110 200 / 0.07) }
.flagged .halo { fill: rgb(255 170 0 / 0.14); stroke: #e08a00 }
.pennant { fill: #e08a00; stroke: #e08a00; stroke-linejoin: round }
.chosen .halo { stroke: #3c6ec8 }

@media screen and (prefers-reduced-motion: no-preference) {
  .entry { transition: translate 0.3s ease }
}

@media print {
  .sheet { display: none }
}
