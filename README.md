# Menu Composer

This is a web page for a café owner whose dishes change every week. She keeps one list of dishes, and it turns that into lunch, dinner and takeout menus that are ready to print. It balances the columns, lines up prices by serving size, writes each edition's legend of dietary marks, and flags what looks wrong. There's no server, so the menu is kept in the browser.

It's written in Stet, whose pages are experimental, and it has only been tried in Chromium.

## Change this week's menu and print it

Run this in the project's folder, with Node 22.15 or later, and open http://127.0.0.1:8080.

    stet run

The page opens on a sample café, with the editor on the left and the lunch menu on the right. Say that this week, a leek soup replaces the lentil.

1. Click the ✕ beside **Red Lentil**. It goes to the shelf, and The Mill Street Lunch, which included it, is flagged "Red Lentil is off the menu."
2. Under Soups, click **Dish**, and name it "Leek & Potato". It already has the sizes Cup and Bowl, so type 5 and 8.50 beside them. Click **Vegetarian**, and then **Done**. The menu now reads "Leek & Potato V 5.00 8.50".
3. Click **The Mill Street Lunch**. In its first part, click the ✕ on Red Lentil, type "Leek" and pick the new soup. The flag goes, and the meal reads "Roasted Tomato VG or Leek & Potato V with Grilled Cheese V".
4. Click **All three**, and then **Print**. You get three pages, one for each edition.

To start your own menu, choose **New**, and then **Blank menu**.

- **Dishes** lists the courses. Click a row, or its text on the page, to change it. **L**, **D** and **T** tick the editions that it's in. Drag its handle to move it, or by the keys, lift it with Space, move it with ↑ and ↓, and change its course with ← and →. A course moves from its **⋯** menu.
- A dish's form shows, under each size, what each edition will print. **By edition** opens that size's own prices and ticks, and a closed row says if it has own prices or unticked sizes.
- **Marks** has the dietary marks, and **Design** has the paper, columns, markups, type and ink.
- **Shelf** keeps what you remove, so that it can go back another week.
- **Print** prints what's on show, and asks first if any of it is flagged.
- Changes are saved as you type, and **Save to a file** makes a copy to keep.

## What is proved, and what is only tested

A *block* is a dish, a set meal or a note, and its *entry* is what's printed for it. A *part* of a set meal is a list of dishes from which a guest picks one, such as "soup or salad".

The proofs cover changes to the menu, and working out its pages and flags. These things are only tested, for every rule:

- That the editor works, and that each field changes the dish, part or edition that it names.
- That Undo, saving and opening work, even for an older or hand-edited menu.
- That the pages are drawn and printed as they were laid out, and that the flags are worded and shown.
- What counts as blank, which spellings are the same size or mark, and how an amount or a size is spelled.
- That the page never stops with an error.

Each of these promises is proved as far as it says here. Whatever the next section adds is only tested.

- **Dishes keep their order.** Reading down each column in turn gives each of the edition's blocks once, in the menu's order. A dish prints if it's filled in and it and its course are ticked, unless all its sizes are unticked, and no other dish does. Adding, moving, duplicating or removing a block leaves the others unchanged and in order, as does moving or removing a course. A copy goes right after its original, and a moved block lands where it's dropped.¹
- **A dish is never split from its description or price.** Each block is one entry, in one column. White space aside, the entry reads just the block's name, marks, prices and description, and then a set meal's dishes with their sizes and marks. So a long word loses no letter there, nor in the page's foot. Spaces, line breaks, where each line sits and the flags for cut words are only tested.
- **Every price sits under its own size heading.** Each price is assigned to the column for its size, and an entry's prices are in the order of their headings. Under one set of headings, no size has two columns and no column is empty. Lining them up on the page, choosing and ordering the headings, and repeating them after a break are only tested.
- **Each price is right for its edition.** An entry has the prices of just those sizes that are ticked and priced for its edition. Each is the size's own price for that edition, or else its usual price with the edition's markup. A marked-up price is the exact markup, rounded up to a multiple of the edition's step, and is never below the usual price. At 0% nothing is rounded, and a price that isn't a number, such as "MP", is never marked up. Reading a typed price or markup is only tested.
- **Changing one edition changes no price in another.** Whether a size prints, and at what price, doesn't depend on another edition's own prices, ticks or markup. Setting an own price or a tick changes nothing of that size for another edition, and unticking a size keeps its prices.
- **A price's flag counts in just the editions where it's true.** Each slip that's found is flagged in just the editions where it was found, and a dish with no price at all in one of its editions is flagged there. Finding the other slips is only tested.
- **A legend lists exactly the marks used.** A mark is in an edition's legend if and only if it's on a block that the edition prints. The foot reads each of those marks and its meaning, then the footer, and nothing else. Saving a mark never gives it another's letters, and saving or deleting one leaves the others as they were.
- **Empty courses disappear.** No course in an edition is empty, and one with a heading has a dish or a set meal. The headings' text and places are only tested.
- **Removing a dish flags its set meals.** After a dish or its course¹ is removed, every set meal on the menu that includes it is flagged. If the dish is only missing from some of the meal's editions, the flag counts in just those.
- **A set meal offers only what a guest can have.** Each part lists, in the meal's order, just those of its dishes that are in the edition, apart from any whose chosen size has all its rows unticked there. A set meal that would otherwise print is left out if and only if a part then has none, and is flagged there.¹ Changing one part moves no other.
- **A set meal prints the size that was chosen.** Each dish prints with the size that's stored for it in that part, or with none if that's "Any size", unnamed or removed. A chosen size that's unticked, unnamed or removed is flagged wherever the dish and the meal are both ticked. A dish starts in "Any size", and keeps its size as others join or leave the part. Removing one of a dish's sizes never switches a set meal, shelved or not, to a different size, and choosing a size changes nothing else in the menu.¹ That choosing a size stores it, and that none is flagged needlessly, are only tested.
- **A set meal keeps its promises, or is flagged.** If a printed set meal has a promise, such as Vegan, that a dish which it offers lacks, it's flagged for that dish and mark. The flag counts in just the editions that print the meal with that dish. That no promise is flagged needlessly is only tested.
- **What's put back returns to its place.** A block that's removed, alone or with its course, reaches the shelf unless it's blank, and its place is recorded.² Later removing, putting back, deleting, moving and duplicating keep the recorded order of everything else. A block goes back to its own course, at its recorded place,² and brings that course back if it was removed. No other block or course is changed, lost or doubled, and putting a block straight back leaves the courses and the shelf as they were.² That many removals, put back in any order, give the same menu is only tested.
- **Columns are even.** On that many pages, no other breaks are better, as "Pages and columns" defines it, and entries don't overlap. A block runs past the end of its column only if it's alone there and too tall for any page's column, and it's then flagged. Measuring text, choosing the size of the type and the fewest pages, what each break costs, and that stretching the gaps levels the columns are only tested.

¹ This holds if no two blocks share an id. ² This holds if each id names one thing, and the menu is in the order of its recorded places. That every menu stays so is only tested, and is checked or mended each time that a saved menu is read.

The tests include random menus, which are laid out and read back by where things are and word by word, or repriced for one edition while the others' pages are compared. Simple models check the size of the type, random edits of the shelf and of set meals' sizes, and random runs of typing and Undo.

## The rules

### Courses and notes

- A course with only notes left counts as empty. For a note that stands by itself, put it in a course with no name, whose notes stay even when all its dishes are unticked.
- A note keeps its line breaks. In a dish's or a set meal's description, they become spaces.
- A dish or a set meal with no name is flagged.

### Prices

These rules go for set meals as well as dishes.

- A size has a usual price, and may have an own price for an edition, which is never marked up or rounded. A blank one means none, and a size may have own prices and no usual one.
- An edition's markup is a whole percentage from 0 to 100, at first 0, and its step is 0.01, 0.05, 0.25, 0.50 or 1.00, at first 0.25. A markup never changes the prices that were typed.
- "10%" is read as 10. Any other markup is refused, a blank one too, and the field says why. The markup is then what it was before that typing began, so "101" doesn't leave 10%.
- A price that's a number is printed in the menu's style, whichever of $, £ or € was typed. Anything else is printed as typed.
- Two prices for one size are flagged, and so are digits or signs that make no sum, such as "4..5" or "$". Other slips, such as "4.5o" and "4;50", aren't. These flags, and the one for no price, name the editions where they're true, unless that's all of the dish's. A dish that's in no edition has none of them.
- A usual price that has a digit but isn't a number is flagged where it would have been marked up, unless it's flagged as mistyped. That flag always names its editions.

### Sizes and their headings

- A new dish takes its course's sizes, but not their ticks or own prices.
- A dish or a set meal whose sizes are all unticked for an edition counts as unticked there, until one is ticked again. A size that's ticked but has no price keeps it in.
- Neighbors in a course share up to three price columns, or four if one dish has that many, and a dish that needs more starts new headings. An unticked size takes none of those columns. Among sized prices, one with no size goes under "Each", which comes last.
- If a dish or a set meal has prices for one size and then another, its course's headings go in that order, whichever editions it or those sizes are ticked for. So unticking a size moves no other heading. Cup before Mug in one dish, and Mug before Bowl in another, put Cup before Bowl.
- Where the dishes don't settle the order of a set of headings, or no order suits them all, each new size goes before those that its own dish lists after it, or else at the end.
- Sizes, marks and prices are compared without case, extra white space or unseen characters, other than the two joiners, and however an accent was typed.

### Set meals

- A set meal that's left out of an edition counts for neither its course nor the legend there. It stays ticked and keeps its flags, which count in that edition's dot and total, and Print asks about them. The flag for being left out names the editions.
- A part that's emptied keeps its place until the form closes, but doesn't count for printing or flags. A set meal that has no parts at all is printed, and flagged.
- If a part takes several lines, the later ones are indented.
- Under each part, you can choose a size for each dish that has named sizes. It prints in parentheses, between the dish's name and its marks, as it was typed but for extra spaces.
- A chosen size follows its row of the dish's form, however that's renamed. Two rows for one size are one option, which takes the first, and if the chosen row is removed, the other takes over.
- Only its ticks decide whether a chosen size is offered, even if it has no name or no price.
- Taking a dish out of a part forgets its size there. The shelf doesn't, whether it's the dish or the set meal that's on it.
- A removed size stays flagged until you undo that or choose again, even if a new size has the same name. The form keeps the field on show for that, even for a dish with no named size left.

### Marks

- Each mark is a promise, such as Vegan, or a warning, such as Contains nuts. A new mark starts as a promise, and its form changes that. Warnings raise no flag.
- A set meal's promise still prints while it's flagged. A dish that the meal offers in none of its editions, because the dish or its chosen size is unticked, raises no such flag, even in the editor.
- No mark implies another. So a Vegetarian set meal is flagged for a dish that's only marked Vegan.

### Pages and columns

- A long edition runs over several pages, and each has the edition's whole foot.
- The better breaks are those with less overflow: first in the columns that hold several blocks, and then in all the columns. After that, the more even breaks win. Each column has a target height, which is its share of the whole in proportion to its room, and the squares of the misses are added up. A break inside a course counts as a further miss of 18 points, and one between a course's opening note and its first dish as 200.
- A block that's too tall for the first page, under the title, but fits a later page's column, always goes to the second page with all that follows it. That may leave columns empty or add a page. A block's height includes the headings that would be repeated above it.
- "Fit the page" picks the largest type, from 85% to 130%, that needs no more pages than the smallest. It doesn't go past 100% in narrow columns, or up to a size at which any block would be too tall for the first page, or that cuts a word which the smallest keeps whole. In counting pages, it ignores any line that's saved by keeping a long word whole.
- The flags for a block that's too tall and for a word that's too wide are only in the preview and in Print's question, and put no dot on the edition's tab.
- Text is measured by the widths of Times, Helvetica and Courier, and widths in other scripts are estimates.

### Long words

- A line breaks at a space. A word that's too long for its line breaks after a hyphen, but never at a dash, a slash or a non-breaking hyphen.
- If that isn't enough, it gets the whole column. A name then has its prices on the line below, a description runs under the prices, and a set meal's indent gives way.
- A word that's still wider than the column, or than the page at its top or foot, is cut, with nothing put inside it. Its flag names it, and a click on the flag goes to its block, its heading, Design or Marks.
- Scripts that are written without spaces, such as Chinese, Japanese and Thai, wrap between any two letters, unflagged. A word or a number among them, such as "BBQ", is kept whole. Korean, and a row of dots or emoji, are treated as ordinary words.

### Removing and the shelf

- A block on the shelf keeps its place in its course, as if it were only hidden. So does a removed course, which comes back with the first of its blocks to be put back, named and ticked as it was when it was removed.
- What you add, move or duplicate comes after anything that was shelved from the spot where it lands. What's shelved never follows a neighbor that moves.
- A block that's empty when its form closes is dropped. One that's left by a reload stays in the list, and isn't printed.
- When a row is removed or dropped, the focus goes to its course's next row, or else the one before, or else the course's name. A finger's tap on Remove doesn't move it, since that could bring up the keyboard.
- A double click on a button that takes its row away, such as a size's ✕, is one change.

### Undo

- Undo takes back the last 200 changes, one at a time. Leaving the page clears them, and so does another tab's change.
- Ctrl+Z does the same wherever the focus is, as does Undo in the browser's own menu when that's offered. But in a field that holds a search for a dish or a refused markup, it first takes back that text, and in a dialog it only takes back what was typed there.
- A run of typing is one step, which ends when you leave the field or its form closes. One that changes nothing, such as a refused markup, is no step, and doesn't clear Redo.
- Dropping an empty block or an empty part isn't a step.

### Saved menus

- An older save still opens, with no own prices, unticked sizes or markups, and with every set meal's dishes in "Any size". If its marks have no kinds, one whose meaning begins with "Contains", in any case, is a warning, and any other is a promise.
- A menu that was saved before places were kept, or reordered by hand, gets them as it's opened. Going down the shelf from the newest, each block takes the position that it had when it was removed, or the end of its course if that's now too short, and each removed course goes to the end of the menu.
- Reload any tab that still has an older copy of the page. Such a copy either can't read what this one saves, or drops its own prices, unticked sizes and markups.
- If the saved menu can't be read, the page warns and shows the sample. The old text isn't offered as a file, and after the next change it's only in the browser's storage, as "menu.unread".

## Limits

- A very long title can print over the legend, with no flag. It takes small paper and large type, such as A5 in Large print, with a long name, tagline, legend and footer.
- Long size names shrink their headings and prices to fit the column, with no flag. They can be too small to read, and smaller in Large print than in Small, as with four sizes like "Half carafe" in three columns.
- A note loses its blank lines, so it can't have paragraphs.
- A new set meal starts with one row and no size, unless its course has a set meal with no parts yet, whose sizes it then takes.
- A named size with no price drops off the page unflagged if the dish has another price, and a set meal that chose that size still prints it.
- Letters of different alphabets count as different. So two marks that look alike, such as a Latin and a Cyrillic "C", are both accepted, and print alike.
- The browser's own Print prints a flagged menu without asking.
- "Fit the page" can enlarge the type until a heading and its opening note end one column and all its dishes are in the next, so that the course looks empty.
- A dish whose name, description and prices are all rubbed out is deleted when its form closes, with no notice, and doesn't go to the shelf. Its set meals are flagged for "A deleted dish", and Undo brings it back.
- Right-to-left text, such as Arabic, is set from the left, so a closing full stop prints at the wrong end.
- The list of dishes in a set meal's form doesn't tell two dishes of one name apart.
- A dish that's added and then closed while blank leaves a step of Undo that shows nothing.

## The code

- site/src/rules has the menu and its rules, and site/src/layout turns an edition into placed text, starting from compose.stet. Neither has vars or views, and each keeps its lemmas in proofs/.
- site/src/store.stet holds the menu and its Undo, desk.stet holds what's on show, and views/ draws them.
- The page tests share reading.tests, steps.tests, sample_ids.tests and older_saves.tests, in site/src. The scripts in test/ run the built site in Chromium, to print it and to try the largest menus.
- `stet prove --thorough` and `stet test --thorough --scripts` check all of it.
- slow/plant_bugs.mjs plants each bug of slow/bugs.txt in a copy, and fails if its test or proof misses it. That takes about ten minutes.

It uses Stet's look, sortable, panes, zoomable, undo, uploads, icons, dialog, toasts, tabs, menus, tooltips, shortcuts and combobox. A dish's size in a set meal is a plain select, since it has at most five options and a phone has its own picker for those. Two parts were left out. extra/data_table is for rows to sort and filter, where the price columns here are typeset for paper in a fixed order, and a size's prices by edition are fields of a form. extra/tree_view gives its rows the arrow keys and typeahead, where a row here opens into a form.
