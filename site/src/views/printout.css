@media screen {
  .printout { display: none }
}

/* A hair under the sheet's width, so that rounding never spills a page onto a second sheet. */
.leaf { width: 99.6%; margin: auto; overflow: hidden; break-inside: avoid }
.leaf + .leaf { break-before: page }

[data-paper="letter"] { page: letter }
[data-paper="letter_wide"] { page: letter-wide }
[data-paper="half_letter"] { page: half-letter }
[data-paper="legal"] { page: legal }
[data-paper="a4"] { page: a4 }
[data-paper="a4_wide"] { page: a4-wide }
[data-paper="a5"] { page: a5 }
