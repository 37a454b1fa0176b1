# Reviews

## 2027-01-08, of 8d4d480

I found five bugs, none of them in a price, a chosen size, the order of the dishes or which marks a legend lists.

### What I tried

All of it was on the built site, in Chromium.

- 250 random menus, in all three editions, read back from the printout and compared with a separate model of the rules: the order, the legend, 9,566 prices by the heading above them, and 380 set meals' sizes. All agreed.
- The sample on five papers, in each typeface, three type sizes and two to four columns. Printing from a phone, in dark mode and with a dialog open.
- Odd prices under a markup, odd names and marks, double clicks, moving by the keys, and Undo and Redo of a removed size.
- Replacing the menu and getting it back, a file opened twice, a file or a save that's cut short, full storage, two tabs, and a tab with the previous version. That tab didn't overwrite the newer menu.
- With all three editions on show, a key takes 0.1 to 0.2 s with 200 dishes, and 0.6 to 2.4 s with 600.

### Bugs, worst first

Each starts from the sample.

1. **A word is cut in two, with no hyphen and no flag.**
   - Input: rename Beet & Walnut to "Strawberry-Watermelon Salad", and show Takeout.
   - Right answer: whole words, as no owner would hand out anything else. There's a hyphen to break at, and the name would fit the column's width.
   - It prints "Strawberry-Watermelo", and then "n Salad". "Fit the page" has enlarged the type to 118%, and Print doesn't ask.
   - With just Half Letter and Large print chosen for lunch, the sample's own heading prints as "SANDWICH" and then "ES". On that paper, take Vegan off Roasted Tomato and rename it "Tomatencremesuppe": The Mill Street Lunch lists "Tomatencremesupp e", with a space inside the word.
2. **A double click on a size's ✕ removes two sizes.**
   - Input: give Roasted Tomato a third size, Pot at 12, and double-click the ✕ beside Cup.
   - Right answer: just Cup goes. A double click removes only one dish from the list, the shelf or a set meal's part.
   - Bowl and its price go too, and the soup prints at just 12.00. Nothing says so, unless a set meal had chosen Bowl. One Undo brings back only Bowl.
3. **The title can print over the legend, with no flag.**
   - Input: choose A5, Large print and Typewriter for lunch. Give Little Gem Caesar six new marks, "Contains" eggs, fish, milk, mustard, soy and sesame. Then enter these:
     - Café's name: "The Larch Café and Wholefood Bakehouse on Mill Street"
     - Tagline: "Seasonal cooking on Mill Street since 1987, with bread from our own ovens and greens from our own garden"
     - At the footer's end: ". All our food is prepared in a kitchen that handles nuts, gluten and sesame. A service charge of 12.5% is added for tables of six or more."
   - Right answer: a legend that can be read, or else a flag, as there is for a block that runs over it.
   - On page 1, "LUNCH daily from 11 until 3" prints on top of the legend's line for V, VG and GF. There's no flag.
4. **A note loses its blank lines.**
   - Input: add a note, and type "One", Enter twice, "Two", Enter and "Three".
   - Right answer: a gap after "One". README.md says that a note keeps its line breaks.
   - The three lines are evenly spaced, so a note can't have paragraphs.
5. **A new set meal doesn't take its course's sizes.**
   - Input: give The Mill Street Lunch the sizes Adult and Child, each with a price, and add a set meal to Set Meals.
   - Right answer: rows for Adult and Child. README.md's "Prices by edition" says that a new dish takes its course's sizes, and that all of that goes for set meals too.
   - It has one row, with no size.

### For the owner to decide

README.md names each of these, and each could mislead a guest.

1. **Should a named size with no price be flagged?** Rub out the price of Roasted Tomato's Cup. The cup drops off every edition with no flag, since the bowl has a price. A set meal that chose it still prints "Roasted Tomato (Cup)".
2. **Should a set meal offer a dish whose chosen size is unticked?** Choose Cup for Roasted Tomato in The Mill Street Lunch, and untick Cup for lunch. The meal is flagged, but prints plain "Roasted Tomato" at 14.00, where the only size on that page is the bowl.
3. **Should marks whose letters look alike be refused?** A Latin "C" for celery and a Cyrillic "С" for crustaceans are both accepted, and print alike in one legend.
4. **Should the browser's own Print show that there are flags?** It prints a flagged menu without asking.

I also tried three gaps that the owner has already chosen to keep, and they're as README.md says. "4.5o" prints with no flag. A block that's too tall puts no dot on its edition's tab. A save that can't be read isn't offered as a file, and its warning goes at the next change.

## 2027-01-08, of e0307bf

A second look at the same code, so the five bugs above still stand. I found three more.

### What I tried

All of it was on the built site, in Chromium. This machine has no fonts for Chinese, Thai or Hindi, so I couldn't judge those.

- 2,400 random clicks, taps and keys in the editor. The page never stopped with an error, a form's name, description, sizes and usual prices always matched what was saved, and each menu printed the same after a reload.
- Ctrl+Z in fields and dialogs, mixed with Undo. Held keys, an input method, double taps, and dragging with the mouse, also into an empty course and with an Undo on the way.
- Killing the browser after a change, blocked storage, going Back to the page after another tab's change, control characters in a saved file, and a file with a byte order mark.
- Other scripts, marks such as "GF*" and emoji, high contrast, long size names, and an opening note in 192 layouts.
- With 200 dishes, 30 set meals of 12 dishes each and 468 flags, a key takes 0.3 s.

### Bugs, worst first

Each starts from the sample.

1. **Ctrl+Z in a field can give one size another's price, or one edition another's hours.**
   - Input: give Roasted Tomato's Cup an own price of 4 for lunch, and press Done. Open it again, rub out the 4, and remove Cup with its ✕. Click in Bowl's usual price, and press Ctrl+Z.
   - Right answer: Cup comes back, or nothing happens. The bowl has never cost 4.
   - Cup stays removed, and Bowl gets an own price of 4 for lunch. Lunch prints the bowl at 4.00 in place of 8.00, with no flag.
   - Likewise, in Design, type "daily from 11 until 3" over takeout's hours, so that they match lunch's. Choose Lunch, click in Hours, and press Ctrl+Z. Lunch's hours become "all day", and takeout's aren't taken back.
2. **Undo skips a finished change, which is then lost.**
   - Input: change Clam Chowder's description to "Now with celery and cream", and press Done. Print dinner, wait a minute, and open and close Latte. Open Clam Chowder again, type "x" over its description, press Done, and then Undo.
   - Right answer: "Now with celery and cream". These were two changes, and README.md says that Undo takes back the last 200. A run of typing can fairly be one step, but not across Done and Print.
   - It goes back to "Smoked bacon, new potatoes, thyme", and Redo gives "x". Neither they nor Ctrl+Z can reach the text that was printed.
   - Prices do the same. Change Grilled Cheese from 10 to 11 and then to 15, with Done after each. One Undo prints 10.00.
3. **Size headings and prices can shrink until they can't be read, with no flag, and most of all in Large print.**
   - Input: give House Red the sizes Small glass, Large glass, Half carafe and Bottle, at 9, 12, 17 and 34. For dinner, choose three columns and Large print.
   - Right answer: headings that a guest can read, or else a flag, as there is for a block that's too tall. Large print should never be smaller than Small.
   - Those headings print at 4.4 points and the prices at 6.8, where House White's prices are 17.6. With Small type they're 4.8 and 7.5, and with "Fit the page" 4.7 and 7.3. Half Letter in two columns is much the same. README.md doesn't say that anything shrinks.

### For the owner to decide

README.md allows the first three, and is silent on the last.

1. **Should "Fit the page" enlarge the type until a heading is parted from all its dishes?** Choose Modern, and put the note "All come with cream" at the top of Sweets. Takeout goes to 127%, and its second column ends with just that heading and note, so the course looks empty. Both sweets are in the third column.
2. **Should a dish that's been emptied go to the shelf?** Rub out Grilled Cheese's name, description and price, as if to retype them, and look at Marks. The dish is deleted, with no notice. The Mill Street Lunch is left out of both its editions, and its flag says "A deleted dish is off the menu."
3. **Should right-to-left text be set from the right?** An Arabic description that ends in a full stop prints it at the right, where the sentence begins.
4. **Should a set meal's list tell two dishes of one name apart?** Duplicate Grilled Cheese, and change the copy's price. A part then offers "Grilled Cheese" twice, with no course, price or edition to choose by.
