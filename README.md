# Menu Composer

A web page that turns one list of dishes into lunch, dinner and takeout menus, ready to print. It balances the columns, lines up prices by serving size and writes each edition's legend. There's no server: the menu is kept in your browser.

It's written in Stet, whose pages are experimental. This one has only been tried in Chromium.

## Using it

    stet run    # serves it at http://127.0.0.1:8080, with Node 22.15 or later

It opens on a sample café. Change that, or choose **New**, and then **Blank menu**.

- **Dishes.** Add courses, dishes, set meals and notes. Click one, in the list or on the page, to change it, and drag its handle to move it. By the keys, Space lifts it, ↑ and ↓ move it, and ← and → change its course. A course moves from its **⋯** menu. **L**, **D** and **T** choose the editions.
- **Prices.** Under each size, a dish's form shows what each edition will print. **By edition** opens that size's own prices and its L, D and T. A closed row says if it has own prices or unticked sizes.
- **Set meals.** Under each part, choose the size of each dish that has named sizes, or leave it at **Any size**.
- **Marks** has your dietary marks, and **Design** has the paper, columns, markups, type and ink.
- **Shelf** keeps what you remove, so that it can go back another week.
- **Print** prints the edition on show, or all three. It asks first if anything is flagged, which the browser's own Print doesn't.
- Changes are saved as you type, and Undo or Ctrl+Z takes back the last 200 until you leave the page. **Save to a file** makes a copy to keep.

## The rules that it keeps

A *block* is a dish, a set meal or a note, and its *entry* is what's printed for it. A *part* of a set meal is one choice of dishes, such as "soup or salad".

The proofs cover changes to the menu, and working out its pages and flags. For every rule, these are only tested:

- The editor, including that each field changes the dish, part or edition that it names.
- Undo, saving, and opening a menu, including an older or hand-edited one.
- Drawing and printing the pages, and wording and showing the flags.
- What counts as blank, which spellings are the same size or mark, and how an amount or a size is spelled.
- That the page never stops with an error.

| Rule | Proved | Only tested |
|-|-|-|
| Dishes keep their order. | Reading down each column in turn gives each of the edition's blocks once, in the menu's order. A dish prints if it's filled in and it and its course are ticked, unless all its sizes are unticked. No other dish does. Adding, moving, duplicating or removing a block leaves the others unchanged and in order, as does moving or removing a course. A copy goes right after its original, and a moved block lands where it's dropped.¹ | |
| A dish is never split from its description or price. | Each block is one entry, in one column. White space aside, the entry reads just the block's name, marks, prices and description, and then a set meal's dishes with their sizes and marks. | Spaces, line breaks, and where each line sits. |
| Every word prints whole, or breaks after its hyphen, or is flagged. | Only that breaking a word loses none of its letters, in an entry or the foot. | Where lines break, that each cut word is flagged, and that "Fit the page" cuts no more of them. |
| Every price sits under its own size heading. | Each price is assigned to the column for its size, and an entry's prices are in the order of their headings. Under one set of headings, no size has two columns and no column is empty. | That prices line up with their headings on the page, which headings are shown and in what order, and repeating them after a break. |
| Each printed price is its size's own price for that edition, or else its usual price with that edition's markup. | An entry has no other prices. A marked-up price is the exact markup, rounded up to a multiple of the step, and is never below the usual price. At 0%, it's the usual price. One that isn't a number, such as "MP", is never marked up. | Reading a typed price or markup. |
| No size prints in an edition that it's unticked for. | An entry has the prices of just those sizes that are ticked and priced for its edition, and no heading is left without a price. Unticking a size keeps its prices. A set meal prints a size only where the dish has it ticked. | That an unticked size takes none of the shared columns, and moves no other heading. |
| Changing one edition's own prices, size ticks or markup changes no price in another. | Whether a size prints in an edition, and at what price, doesn't depend on another's own prices, ticks or markup. Setting an own price or a size's tick changes nothing of that size for another edition. | |
| A price's flag counts in just the editions where it's true. | Each slip that's found is flagged, in just the editions where it was found. A dish with no price at all in one of its editions is flagged there. | Finding mistyped prices, two prices for one size, and those that can't be marked up. |
| A legend lists exactly the marks used. | A mark is in an edition's legend if and only if it's on a block that the edition prints. The foot reads each of those marks and its meaning, then the footer, and nothing else. Saving a mark never gives it another's letters, and saving or deleting one leaves the others as they were. | That every page shows the foot. |
| Empty courses disappear. | No course in an edition is empty, and one with a heading has a dish or a set meal. | The headings' text and places. |
| Removing a dish flags its set meals. | After a dish or its course¹ is removed, every set meal on the menu that includes it is flagged. If the dish is only missing from some of the meal's editions, the flag counts in just those. A set meal offers just those of its dishes that are in the edition and whose chosen size isn't unticked there, each in its own part, in the meal's order. | The flags for a missing name, and for a set meal with no dishes. |
| No printed set meal lacks a part. | Each part of a printed set meal has a dish to offer in that edition. A set meal that would otherwise print is left out only if a part has none, and is then flagged there.¹ Changing one part moves no other. | That an empty part is ignored, and dropped when the form closes. |
| No printed set meal offers a dish whose chosen size is unticked. | A part lists no dish whose stored size has all its rows unticked for the edition, and such a dish doesn't keep the meal in. | That such a dish raises no promise's flag in the editor's list. |
| A size that's printed in a set meal is the one that was chosen. | Each dish that's offered prints with the size that's stored for it in that part, or with none if that's Any size, unnamed or removed. A chosen size that can't print is flagged wherever the dish and the meal are both ticked. A dish starts in Any size, and keeps its size as others join or leave the part. Removing one of a dish's sizes never switches a set meal, shelved or not, to a different size. | That choosing a size stores it, that it follows a retyped name, and that no size is flagged needlessly. |
| Choosing a size changes no price, no dish and no other set meal. | Nothing in the menu changes but that dish's size, in that part of that set meal.¹ | |
| A set meal keeps its promises, or is flagged. | If a printed set meal has a promise, such as Vegan, that a dish which it offers lacks, it's flagged for that dish and mark. The flag counts in just the editions that print the meal with that dish. | That no promise is flagged needlessly. |
| What's put back returns to its place. | A block that's removed, alone or with its course, reaches the shelf unless it's blank, and its place is recorded.² Later removing, putting back, deleting, moving and duplicating keep the recorded order of everything else. A block goes back to its own course, at its recorded place,² and brings that course back if it was removed. No other block or course is changed, lost or doubled. Putting a block straight back leaves the courses and the shelf as they were.² | That many removals, put back in any order, give the same menu, and where a moved or new block stands among the shelved ones. |
| Columns are even. | On that many pages, no other breaks are better, as defined below. Entries don't overlap. A block runs past the end of its column only if it's alone there and too tall for any page's column, and it's then flagged. This covers only blocks: a very long title can run over the legend, with no flag. | Measuring text, choosing the type size and the fewest pages, that a block which is kept off the first page lands on the second, what each break costs, and that stretching the gaps levels the columns. |

¹ If no two blocks share an id. ² If each id names one thing, and the menu is in the order of its recorded places. That every menu stays so is only tested, and is checked or mended each time that a saved menu is read.

**Better breaks.** Overflow counts first: that of the columns which hold several blocks, and then that of all the columns. After that, the more even breaks win. Each column has a target height, which is its share of the whole in proportion to its room, and the squares of the misses are added up. A break inside a course counts as a further miss of 18 points, and one between a course's opening note and its first dish as 200. A block that only fits a later page is always kept off the first.

The tests include random menus, which are laid out and read back by where things are and word by word, or repriced for one edition while the others' pages are compared. Random edits of the shelf and of set meals' sizes, and random runs of typing and Undo, are compared with simple models.

## Prices by edition

All of this goes for set meals too, except for the sizes that a new one starts with, which are under Limits.

- **Own prices.** A size has a usual price, and may have an own price for an edition, which prints there instead and is never marked up or rounded. A blank one means none. A size may have own prices and no usual one.
- **Markups.** An edition's markup is a whole percentage from 0 to 100, at first 0, and its step is 0.01, 0.05, 0.25, 0.50 or 1.00, at first 0.25. A usual price that's a number is raised by the markup, exactly, and then rounded up to a multiple of the step. At 0%, nothing is rounded. What was typed never changes.
- Any other markup is refused, a blank one too, and the field says why. The markup is then what it was before that typing began, so "101" doesn't leave 10%. "10%" is read as 10.
- **Sizes.** A size doesn't print in an edition that it's unticked for, and keeps its prices. A heading with no price left under it goes, and takes none of the shared columns. The order of the headings counts every size that has any price, whatever its ticks.
- A dish whose sizes are all unticked for an edition counts as unticked there, until one is ticked again. A size that's ticked but has no price keeps the dish in, which is flagged only if no other size has a price there. A new dish takes its course's sizes, but not their ticks or own prices.
- **Flags.** Those for no price, a mistyped price and two prices for one size go by what each of the dish's editions prints, and count just where they're true. They name those editions, unless that's all of the dish's. So a dish that's in no edition has none of them. A set meal that's left out for lack of a part keeps them.
- A usual price that isn't a number prints as typed. If it has a digit and would have been marked up, it's flagged, unless it's flagged as mistyped. That flag always names its editions.
- An older save has no own prices, unticked sizes or markups. An older copy of the page ignores all three and drops them when it saves, so reload any tab that still has one.

## Set meals

- A set meal is flagged in each edition that it's ticked for and that lacks one of its dishes. It's printed without that dish.
- It's left out of an edition in which one of its parts has no dish to offer, and then counts for neither its course nor the legend. It stays ticked, keeps its flags, and gets one more that names those editions. These flags count in those editions' dots and totals, and Print asks about them.
- A part that's emptied keeps its place while the form is open, and goes when the form closes, which isn't a step of Undo. While it's empty, it isn't a part for printing or flags.
- A set meal that has no parts at all is printed, and flagged.
- If a part takes several lines, the later ones are indented.

## Sizes in a set meal

- Each dish in each part is in "Any size" until one of its named sizes is chosen. That prints in parentheses, between the dish's name and its marks, as it was typed but for extra spaces. It changes no price.
- The choice follows its row of the dish's form, however that's renamed. Two rows for one size are one choice, which takes the first, and if the chosen row is removed, the other takes over.
- Taking a dish out of a part forgets its size there. The shelf doesn't, whether it's the dish or the set meal that's on it.
- Where all the rows of a chosen size are unticked, that part doesn't offer the dish, as if the dish weren't in that edition. That goes for a size with no name or no price too.
- Otherwise, a dish whose chosen size has a blank name, or has been removed, is printed with no size, never another one. A size that only lacks a price still prints.
- The set meal is flagged for a size that's unticked, unnamed or removed, wherever both it and the dish are ticked.
- A removed size stays flagged until you undo that or choose again, even if a new size has the same name. The form keeps the choice on show for that, even for a dish with no named size left.
- An older save has every dish in "Any size". A menu that this version has saved can't be read by an older copy of the page, so reload any tab that still has one.

## Promises and warnings

- Each mark is a promise, such as Vegan, or a warning, such as Contains nuts. Choose which in its form. A new mark starts as a promise.
- In a menu that was saved before marks had kinds, one whose meaning begins with "Contains", in any case, is a warning, and any other is a promise. A menu that's been saved with kinds can't be read by an older copy of the page, so reload any tab that still has one.
- A set meal with a promise is flagged for each dish that it offers without that mark, and the mark still prints. The flag counts in just the editions that print the meal with that dish. A dish that it offers in none of its editions, because the dish or its chosen size is unticked, raises no such flag.
- Warnings raise no flag.
- No mark implies another, not even Vegan and Vegetarian. So a Vegetarian set meal is flagged for a dish that's only marked Vegan.

## Places on the shelf

- A block on the shelf keeps its place in its course, as if it were only hidden. So does a removed course, which comes back with the first of its blocks to be put back, named and ticked as it was when it was removed.
- What you add, move or duplicate comes after anything that was shelved from the spot where it lands. What's shelved never follows a neighbor that moves.
- A menu that was saved before places were kept gets them as it's opened. Going down the shelf from the newest, each block takes the position that it had when it was removed, or the end of its course if that's now too short, and each removed course goes to the end of the menu. The same goes for a file that was reordered by hand.

## Undo

- Undo and Ctrl+Z take back one change at a time, wherever the focus is. So does Undo in the browser's own menu, when that's offered.
- A run of typing is one step, which ends when you leave the field or its form closes. One that changes nothing, such as a refused markup, is no step, and doesn't clear Redo.
- In a field that holds a search for a dish or a refused markup, Ctrl+Z first takes back that text. In a dialog, it only takes back what was typed there.
- Another tab's change clears Undo.
- A double click on a button that takes its row away, such as a size's ✕, is one change.

## Long words

- A line breaks at a space. A word that's too long for its line breaks after a hyphen, but never at a dash, a slash or a non-breaking hyphen.
- If that isn't enough, it gets the whole column. A name then has its prices on the line below, a description runs under the prices, and a set meal's indent gives way.
- A word that's still wider than the column, or than the page at its top or foot, is cut, with nothing put inside it. Its flag names it, and is shown as that of a block that's too tall is. A click on the flag goes to its block, its heading, Design or Marks.
- Scripts that are written without spaces, such as Chinese, Japanese and Thai, wrap between any two letters, unflagged. A word or a number among them, such as "BBQ", is kept whole.

## Where the brief was silent

- A course with only notes left counts as empty. For a note that stands by itself, put it in a course with no name. That course's notes stay even when all its dishes are unticked.
- Neighbors in a course share up to three price columns, or four if one dish has that many. A dish that needs more starts new headings. Among sized prices, one with no size goes under "Each", which comes last.
- If a dish or a set meal has prices for one size and then another, its course's headings go in that order, whichever editions it or those sizes are ticked for. Cup before Mug in one dish, and Mug before Bowl in another, put Cup before Bowl. Where the dishes don't settle the order of a set of headings, or no order of it suits them all, each new size goes before those that its own dish lists after it, or else at the end.
- Sizes, marks and prices are compared without case, extra white space or unseen characters, other than the two joiners, and however an accent was typed. Letters of different alphabets count as different, even if they look alike.
- A price that's a number is printed in the menu's style, whichever of $, £ or € was typed. Anything else, such as "MP", is printed as typed. A dish with no price is flagged, and so are two prices for one size, and digits or signs that make no sum, such as "4..5" or "$". Other slips, such as "4.5o" and "4;50", print as typed, with no flag.
- A note keeps its line breaks, but not its blank lines. In a dish's or a set meal's description, line breaks become spaces.
- "Fit the page" picks the largest type, from 85% to 130%, that needs no more pages than the smallest. It doesn't go past 100% in narrow columns, or up to a size at which any block would be too tall for the first page, or that cuts a word which the smallest keeps whole. In counting pages, it ignores any line that's saved by not cutting a long word.
- A long edition runs over several pages, each with the edition's whole legend.
- A block that's too tall for the first page, under the title, but fits a later page's column, goes to the second page with all that follows it. That may leave columns empty or add a page. A block's height includes the headings that would be repeated above it.
- A block that fits no page's column has one to itself, runs past its end, and is flagged. That flag is only in the preview and in Print's question, and puts no dot on the edition's tab.
- A block that's empty when its form closes is dropped, which isn't a step of Undo. One that's left by a reload stays in the list, and isn't printed.
- When a row is removed, or dropped for being empty, the focus goes to its course's next row, or else the one before, or else the course's name. A finger's tap on Remove doesn't move it, since that could bring up the keyboard.
- If the saved menu can't be read, the page warns and shows the sample. The old text isn't offered as a file. After the next change, it's only in the browser's storage, as "menu.unread".
- Text is measured by the widths of Times, Helvetica and Courier. Widths in other scripts are estimates, and lines are always laid out from the left.

## Limits

- A very long title can print over the legend, with no flag. It takes small paper and large type, such as A5 in Large print, with a long name, tagline, legend and footer.
- Long size names shrink their headings and prices to fit the column, with no flag. They can be too small to read, and smaller in Large print than in Small, as with four sizes like "Half carafe" in three columns.
- A note keeps its line breaks but loses its blank lines, so it can't have paragraphs.
- A new set meal starts with one row and no size, unless its course has a set meal with no parts yet, whose sizes it then takes.
- A named size with no price drops off the page unflagged if the dish has another price, and a set meal that chose that size still prints it.
- Letters of different alphabets count as different. So two marks that look alike, such as a Latin and a Cyrillic "C", are both accepted, and print alike.
- The browser's own Print prints a flagged menu without asking.
- "Fit the page" can enlarge the type until a heading and its opening note end one column and all its dishes are in the next, so that the course looks empty.
- A dish whose name, description and prices are all rubbed out is deleted when its form closes, with no notice, and doesn't go to the shelf. Its set meals are flagged for "A deleted dish", and Undo brings it back.
- Right-to-left text, such as Arabic, is set from the left, so a closing full stop prints at the wrong end.
- The list of dishes in a set meal's form doesn't tell two dishes of one name apart.
- A dish that's added and then closed while blank leaves a step of Undo that shows nothing.

## The code

- site/src/rules has the menu and its rules, and site/src/layout turns an edition into placed text. Neither has vars or views, and each keeps its lemmas in proofs/.
- site/src/store.stet holds the menu, desk.stet what's on show, and views/ draws them.
- `stet prove --thorough` and `stet test --thorough --scripts` check it. The scripts in test/ run the built site in Chromium.
- slow/plant_bugs.mjs plants each bug of slow/bugs.txt in a copy, and fails if its test or proof misses it. That takes about ten minutes.

It uses Stet's look, sortable, panes, zoomable, undo, uploads, icons, dialog, toasts, tabs, menus, tooltips, shortcuts and combobox. A dish's size in a set meal is a plain select, since it has at most five options and a phone has its own picker for those. Two parts were left out. extra/data_table is for rows to sort and filter, where the price columns here are typeset for paper in a fixed order, and a size's prices by edition are fields of a form. extra/tree_view gives its rows the arrow keys and typeahead, where a row here opens into a form.
