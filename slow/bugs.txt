# Each bug has a title, a file, the right code, the wrong code, and the check that has to catch it.

# The bugs that were planted in the first build weren't kept. These seven are rebuilt from the
# checks that were added for them.

Every column has the same target, whatever its room
layout/paging.stet
- length * room / rooms.sum()
+ length / rooms.size
stet test layout/compose.tests

A later page's columns are off its right edge
layout/sheet.stet
- F64(column % @column_count)
+ F64(column)
stet test layout/compose.tests

A dish's form shows the wrong marks as pressed
views/block_form.stet
- aria-pressed={block.marks.has(mark.id)}
+ aria-pressed={not block.marks.has(mark.id)}
stet test views/block_form.tests --only soup

An unticked edition still looks pressed
views/edition_ticks.stet
- is_ticked and barrier is none
+ is_ticked or barrier is none
stet test views/outline.tests --only untick

The overview counts columns as pages
views/overview.stet
- layout.page_count().with_noun
+ layout.columns.size.with_noun
stet test views/printout.tests

The first page is printed over and over
views/printout.stet
- index={index}
+ index={min(index, 0)}
stet test views/printout.tests

The Print button doesn't print
views/printout.stet
- Window.print()
+ // This was left out.
cd ../.. && stet build && SITE=site/tmp/site test/printing.mjs

# These were planted later, to look for gaps.

The second page's first column leaves room for a masthead
layout/sheet.stet
- if column < @column_count {
+ if column <= @column_count {
stet test layout

A block that covers only the legend isn't flagged
layout/page_flags.stet
- column.bottom <= layout.sheet.foot_top()
+ column.bottom <= layout.sheet.foot_top() + layout.sheet.foot.height
stet test layout

A long name runs into its prices
layout/entries.stet
- paragraph(name, room)
+ paragraph(name, width)
stet test layout

Long size headings run into each other
layout/price_grid.stet
- max(widest_price, heading_font.width(table.headings[column]))
+ max(widest_price, min(25.0, heading_font.width(table.headings[column])))
stet test layout

A course's opening note is easily left behind
layout/strip.stet
- at <= first_dish
+ at < first_dish
stet test layout

Columns are stretched over the legend, to match one that's too tall
layout/columns.stet
- min(room, tallest)
+ tallest
stet prove layout/columns.stet

Narrow paper gets too many columns
rules/design.stet
- min(@columns, @paper.most_columns)
+ @columns
stet test layout

A dish with only a price counts as blank
rules/menu.stet
- and @filled_prices().is_empty()
+ // This was left out.
stet test layout

A set meal with only its dishes counts as blank
rules/menu.stet
- and @parts().is_empty()
+ // This was left out.
stet test layout

A file may give one code two meanings
rules/saving.stet
- are_unambiguous(menu.marks)
+ are_unambiguous(menu.marks[..0])
stet test rules

A file may have a block on the menu and on the shelf
rules/saving.stet
- ids += menu.shelf.map(shelved => shelved.block.id)
+ // This was left out.
stet test rules

A file may give two marks one id
rules/saving.stet
- ids += menu.marks.map(mark => mark.id)
+ // This was left out.
stet test rules

A set meal with no dishes isn't flagged
rules/proofreading.stet
- if block.kind is :set_meal(_) and block.parts().is_empty() { problems.push(:no_dishes) }
+ // This was left out.
stet test rules

Taking a mark off a dish takes the others instead
views/block_form.stet
- it.marks.retain(other => other != mark)
+ it.marks.retain(other => other == mark)
stet test views/block_form.tests --only soup

A dish looks ticked though its course isn't
views/edition_ticks.stet
- is_ticked and barrier is none
+ is_ticked
stet test views/outline.tests --only untick

Move down passes two courses
views/course_header.stet
- course.id, 1)
+ course.id, 2)
stet test views/outline.tests --only moved

The overview gives every edition the same page count
views/overview.stet
- layout.page_count().with_noun
+ desk.layout.page_count().with_noun
stet test views/printout.tests

The overview shows one edition's flags on all three
views/overview.stet
- desk.flags_on(layout)
+ desk.flags
stet test views/printout.tests

Cancel deletes the mark anyway
views/marks_panel.stet
-   ) {
+   ) or mark.id >= 0 {
stet test views/marks_panel.tests

A set meal's form points out the wrong dishes
views/part_fields.stet
- class.missing={@missing.has(option.value)}
+ class.missing={not @missing.has(option.value)}
stet test views/part_fields.tests

A set meal can include a set meal
views/part_fields.stet
- block.kind is :dish and
+ block.is_food() and
stet test views/part_fields.tests

Previous page does nothing
views/preview.stet
- desk.turn_to(desk.page_index - 1)
+ desk.turn_to(desk.page_index)
stet test views/design_panel.tests --only pages

Cancel prints anyway
views/printout.stet
- "Print anyway") { return }
+ "Print anyway") and detail.is_empty() { return }
cd ../.. && stet build && SITE=site/tmp/site test/printing.mjs

# These show that the claims say enough.

A set meal's parts are listed backward
rules/offers.stet
- .map(part => offers_in(
+ .reversed().map(part => offers_in(
stet prove rules/offers.stet

A flag names every edition
rules/meal_flags.stet
- Absence.not_in(lacking)
+ Absence.not_in(Edition.all)
stet prove rules/meal_flags.stet

A removed course's notes don't reach the shelf
rules/shelf.stet
- shelve(course, _ => true)
+ shelve(course, block => block.is_food())
stet prove rules/shelf.stet

A block is put back in the first course
rules/shelf.stet
- restore_block(edit menu.courses, at,
+ restore_block(edit menu.courses, min(at, 0),
stet prove rules/shelf.stet

A block is put back at the top of its course
rules/shelf.stet
- shelved.block, menu.places)
+ shelved.block, [])
stet prove rules/shelf.stet

A copy goes above its original
rules/editing.stet
- course.blocks.insert(at + 1,
+ course.blocks.insert(at,
stet prove rules/editing.stet

Prices that need their own line are dropped
layout/entries.stet
- { return paragraph(name, width).above(prices) }
+ { return paragraph(name, width) }
stet prove layout/entries.stet

Every edition has the lunch legend
layout/sheet.stet
- foot(menu, edition, inside)
+ foot(menu, :lunch, inside)
stet prove layout/sheet.stet

The breaks are chosen without their penalties
layout/compose.stet
- column_ends(spans,
+ column_ends(spans.map(span => Span { ..span, penalty: 0 }),
stet prove layout/compose.stet

A course's dishes are printed backward
rules/editions.stet
- and can_be_served(block, ticked, edition))
+ and can_be_served(block, ticked, edition)).reversed()
stet prove rules/editions.stet

A new mark wipes out the others
rules/marks.stet
- menu.marks.push(mark)
+ menu.marks = [mark]
stet prove rules/marks.stet

Deleting a mark wipes out the older ones
rules/marks.stet
- retain(mark => mark.id != id)
+ retain(mark => mark.id > id)
stet prove rules/marks.stet

A column that's exactly full is flagged
layout/page_flags.stet
- column.bottom <= layout.sheet.foot_top()
+ column.bottom < layout.sheet.foot_top()
stet prove layout/page_flags.stet

A set meal prints if any one of its parts has a dish
rules/editions.stet
- block.parts().all(part
+ block.parts().is_empty() or block.parts().any(part
stet prove rules/editions.stet

A set meal that's left out has no flag for it
rules/proofreading.stet
- if not editions.is_empty() { problems
+ if editions.size > 1 { problems
stet prove rules/proofreading.stet

Only a set meal's first part has to keep its promises
rules/meal_flags.stet
- unmarked(dishes, promises, on_offer)
+ unmarked(dishes[..meal.parts().first()?.size else 0], promises, on_offer)
stet prove rules/meal_flags.stet

A block that just fits a later page stays on the first
layout/paging.stet
- span.top <= later_room
+ span.top < later_room
stet prove layout/compose.stet

A warning is flagged like a promise
rules/meal_flags.stet
- filter(mark => mark.kind == :promise and
+ filter(mark =>
stet test rules

Only this edition's dishes settle the order of the sizes
layout/strip.stet
- price_tables(course.blocks, whole.blocks,
+ price_tables(course.blocks, whole.blocks.filter(it => course.blocks.has(it)),
stet test layout

# These are about each edition's prices and sizes.

A markup is rounded down
rules/pricing.stet
- + per_step - 1)
+ + 0)
stet prove rules/pricing.stet

A markup overrides an own price
rules/pricing.stet
- > 0 and not price.has_own(edition)
+ > 0 and price.editions.has(edition)
stet prove rules/pricing.stet

Every edition rounds to lunch's step
rules/pricing.stet
- setup.markup, setup.step))
+ setup.markup, menu.setup(:lunch).step))
stet prove rules/pricing.stet

Clearing one own price clears the others
rules/pricing.stet
- price.own.swap_remove(edition)
+ price.own.clear()
stet prove rules/pricing.stet

An unticked size prints if it has an own price
rules/menu.stet
- @editions.has(edition) and (@has_own(edition) or not is_blank(@amount))
+ @has_own(edition) or (@editions.has(edition) and not is_blank(@amount))
stet prove rules/menu.stet

Unticking one size takes the whole dish out
rules/menu.stet
- not @prices.any(price => price.editions
+ not @prices.all(price => price.editions
stet test rules

Every edition prints lunch's prices
layout/strip.stet
- whole.blocks, edition)
+ whole.blocks, :lunch)
stet prove layout/strip.stet

A price flag never names its editions
rules/price_flags.stet
- editions.size == all.size
+ editions.size <= all.size
stet test rules

A markup of 101 leaves 10
views/markup_fields.stet
- @draft?.markup_before else @setup.markup
+ @setup.markup
stet test views/markup_fields.tests

# Sizes in a set meal.

A chosen size prints where it's unticked
rules/meal_sizes.stet
- not is_sold(price, dish, edition)
+ not (is_sold(price, dish, edition) or is_sold(price, dish, :lunch))
stet prove rules/meal_sizes.stet

A chosen size goes to that dish in every set meal
rules/meal_editing.stet
- change_block(edit menu, meal, it => set_size
+ change_every_block(edit menu, it => set_size
stet prove rules/meal_editing.stet

A chosen size goes to every dish of its part
rules/meal_editing.stet
- if pick.dish == dish { Pick { dish, size } }
+ if pick.dish >= dish { Pick { ..pick, size } }
stet prove rules/meal_editing.stet

A chosen size slips to the next row when an earlier one goes
rules/meal_editing.stet
- if at > gone { at - 1 }
+ if at > gone + 1 { at - 1 }
stet prove rules/meal_editing.stet

A chosen size on the shelf doesn't follow a removal
rules/editing.stet
- for edit shelved in menu.shelf { change(edit shelved.block) }
+ // This was left out.
stet prove rules/meal_editing.stet

A chosen size is flagged in editions that lack its set meal
rules/meal_flags.stet
- with_dish.has(edition) and with_meal
+ with_dish.has(edition) or with_meal
stet prove rules/meal_flags.stet

A chosen size is forgotten when its part gains a dish
rules/meal_editing.stet
- current = parts.get(at)
+ current = parts.get(at + 1)
stet prove rules/meal_editing.stet

A chosen size is listed twice
rules/meal_sizes.stet
- are_one_size(it, price)) == at {
+ are_one_size(it, price)) is not none and at >= 0 {
stet test rules/meal_sizes.tests

A chosen size that a file's dish lacks goes to its next new row
rules/saving.stet
-   settle_sizes(edit menu)
+   if menu.next_id < 0 { settle_sizes(edit menu) }
stet test rules/saving.tests

A chosen size goes to the first part, whichever field it's chosen in
views/part_fields.stet
- meal, part, dish.id
+ meal, 0, dish.id
stet test views/meal_sizes.tests --only belongs

An unsold size is offered if lunch has it
rules/meal_sizes.stet
-     or dish.prices.any(it => it.editions.has(edition) and
+     or dish.prices.any(it => it.editions.has(:lunch) and
stet prove rules/offers.stet

# Long words.

A long word in a description is cut beside the prices
layout/entries.stet
- or room == width
+ or room <= width
stet test layout

A long word in a heading isn't counted by Fit the page
layout/type_size.stet
- piece.lead.cut_words + piece.body.cut_words
+ piece.body.cut_words
stet test layout

A long word in the foot isn't counted by Fit the page
layout/type_size.stet
- in_columns + sheet.foot.cut_words
+ in_columns
stet test layout

A long word that's kept whole enlarges the type
layout/allowance.stet
- drawing.height + drawing.allowance
+ drawing.height
stet test layout

A long word in the legend is flagged as the footer's
layout/page_flags.stet
- cut.role == :footer
+ cut.role != :mark
stet test layout
