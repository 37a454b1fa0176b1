# Each bug has a title, a file, the right code, the wrong code, and the check that has to catch it.

# The bugs that were planted in the first build weren't kept. These seven are rebuilt from the
# checks that were added for them.

Every column has the same target, whatever its room
layout/compose.stet
- length * room / rooms.sum()
+ length / rooms.size
stet test layout/compose.tests

A later page's columns are off its right edge
layout/sheet.stet
- F64(column % @column_count)
+ F64(column)
stet test layout/compose.tests

A dish's form shows the wrong marks as pressed
views/block_form.stet
- aria-pressed={block.marks.has(mark.id)}
+ aria-pressed={not block.marks.has(mark.id)}
stet test views/block_form.tests --only soup

An unticked edition still looks pressed
views/edition_ticks.stet
- ticked.has(edition) and allowed.has(edition)
+ ticked.has(edition) or allowed.has(edition)
stet test views/outline.tests --only untick

The overview counts columns as pages
views/overview.stet
- layout.page_count().with_noun
+ layout.columns.size.with_noun
stet test views/printout.tests

The first page is printed over and over
views/printout.stet
- index={index}
+ index={min(index, 0)}
stet test views/printout.tests

The Print button doesn't print
views/printout.stet
- Window.print()
+ // This was left out.
cd ../.. && stet build && SITE=site/tmp/site test/real_print.mjs
