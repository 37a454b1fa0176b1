# Reviews

## 2027-01-08, of 8d4d480

I found five bugs, none of them in a price, a chosen size, the order of the dishes or which marks a legend lists.

### What I tried

All of it was on the built site, in Chromium.

- 250 random menus, in all three editions, read back from the printout and compared with a separate model of the rules: the order, the legend, 9,566 prices by the heading above them, and 380 set meals' sizes. All agreed.
- The sample on five papers, in each typeface, three type sizes and two to four columns. Printing from a phone, in dark mode and with a dialog open.
- Odd prices under a markup, odd names and marks, double clicks, moving by the keys, and Undo and Redo of a removed size.
- Replacing the menu and getting it back, a file opened twice, a file or a save that's cut short, full storage, two tabs, and a tab with the previous version. That tab didn't overwrite the newer menu.
- With all three editions on show, a key takes 0.1 to 0.2 s with 200 dishes, and 0.6 to 2.4 s with 600.

### Bugs, worst first

Each starts from the sample.

1. **A word is cut in two, with no hyphen and no flag.**
   - Input: rename Beet & Walnut to "Strawberry-Watermelon Salad", and show Takeout.
   - Right answer: whole words, as no owner would hand out anything else. There's a hyphen to break at, and the name would fit the column's width.
   - It prints "Strawberry-Watermelo", and then "n Salad". "Fit the page" has enlarged the type to 118%, and Print doesn't ask.
   - With just Half Letter and Large print chosen for lunch, the sample's own heading prints as "SANDWICH" and then "ES". On that paper, take Vegan off Roasted Tomato and rename it "Tomatencremesuppe": The Mill Street Lunch lists "Tomatencremesupp e", with a space inside the word.
2. **A double click on a size's ✕ removes two sizes.**
   - Input: give Roasted Tomato a third size, Pot at 12, and double-click the ✕ beside Cup.
   - Right answer: just Cup goes. A double click removes only one dish from the list, the shelf or a set meal's part.
   - Bowl and its price go too, and the soup prints at just 12.00. Nothing says so, unless a set meal had chosen Bowl. One Undo brings back only Bowl.
3. **The title can print over the legend, with no flag.**
   - Input: choose A5, Large print and Typewriter for lunch. Give Little Gem Caesar six new marks, "Contains" eggs, fish, milk, mustard, soy and sesame. Then enter these:
     - Café's name: "The Larch Café and Wholefood Bakehouse on Mill Street"
     - Tagline: "Seasonal cooking on Mill Street since 1987, with bread from our own ovens and greens from our own garden"
     - At the footer's end: ". All our food is prepared in a kitchen that handles nuts, gluten and sesame. A service charge of 12.5% is added for tables of six or more."
   - Right answer: a legend that can be read, or else a flag, as there is for a block that runs over it.
   - On page 1, "LUNCH daily from 11 until 3" prints on top of the legend's line for V, VG and GF. There's no flag.
4. **A note loses its blank lines.**
   - Input: add a note, and type "One", Enter twice, "Two", Enter and "Three".
   - Right answer: a gap after "One". README.md says that a note keeps its line breaks.
   - The three lines are evenly spaced, so a note can't have paragraphs.
5. **A new set meal doesn't take its course's sizes.**
   - Input: give The Mill Street Lunch the sizes Adult and Child, each with a price, and add a set meal to Set Meals.
   - Right answer: rows for Adult and Child. README.md's "Prices by edition" says that a new dish takes its course's sizes, and that all of that goes for set meals too.
   - It has one row, with no size.

### For the owner to decide

README.md names each of these, and each could mislead a guest.

1. **Should a named size with no price be flagged?** Rub out the price of Roasted Tomato's Cup. The cup drops off every edition with no flag, since the bowl has a price. A set meal that chose it still prints "Roasted Tomato (Cup)".
2. **Should a set meal offer a dish whose chosen size is unticked?** Choose Cup for Roasted Tomato in The Mill Street Lunch, and untick Cup for lunch. The meal is flagged, but prints plain "Roasted Tomato" at 14.00, where the only size on that page is the bowl.
3. **Should marks whose letters look alike be refused?** A Latin "C" for celery and a Cyrillic "С" for crustaceans are both accepted, and print alike in one legend.
4. **Should the browser's own Print show that there are flags?** It prints a flagged menu without asking.

I also tried three gaps that the owner has already chosen to keep, and they're as README.md says. "4.5o" prints with no flag. A block that's too tall puts no dot on its edition's tab. A save that can't be read isn't offered as a file, and its warning goes at the next change.
