# Notes

## Rules that must always hold
1. My text is never cut off without that card being listed.
2. When I resize a frame, no card fits it worse than the one that I'm shown.
3. Each card prints in exactly the quantity that I stated.
4. When I flip a sheet that's printed with backs, each card has its own back exactly behind it.
5. A card counts as changed only when it would look different in print.
6. A card that changed stays changed until its sheets have been saved, or I have spare copies of its new look.
7. My card list and my earlier sheets are never overwritten.
8. No outline ever prints through a letter or symbol without that card being listed.
9. My type is never smaller than I allowed, or smaller than that card needs.
10. A card that fits without shrinking prints just as it would if nothing could shrink, and doesn't become changed.
11. Leaving out the backs never moves, drops or alters a face on my sheets.
12. A design that I put in my game's folder is never saved over without a copy being kept.
13. A row with a quantity of 0 never hides another card's missing back.
14. Choosing faces only never makes a card changed.

## Other rules
These are the ones that neither SPEC.md nor README.md gives.

### The card list
- Column names and the values in conditions are compared without regard to case, and cells are trimmed. In a value, it doesn't matter how an accent was typed, and any run of white space counts as one space, including no-break spaces and line breaks. The menu offers each value once, with single spaces.
- Cells may be separated by commas, semicolons, tabs or bars, and the row of column names says which. If it has several kinds, it's the one that sets apart a name or a quantity column.
- The whole list is refused, and nothing prints, if it has two columns with one name, or a row with more cells than there are columns, even empty ones. So is a list that isn't UTF-8, with the advice to save it as “CSV UTF-8”.
- A column with no name isn't offered to a frame.
- A card is named by its `name` or `title`, or else by the first column that isn't its quantity. Names needn't be unique.
- A card's quantity is in the first of `quantity`, `qty`, `copies` and `count` that the list has, or else is 1. It's a whole number from 0 to 9,999. A card with any other, or a blank, is listed, and nothing prints until it's mended.

### The design
- A game with no design gets a frame for each of `title` (or `name`), `cost`, `type`, `symbols`, `rules` and `power` that it has.
- Cards are from 20×20 to 196×265 mm. Changing their size stretches the frames, but not the type.
- Frames are at least 3 mm each way, and type is 4 to 144 points.
- An outline is the outer 0.2 mm of its frame, and takes 1 mm from each side of the room for letters. It prints on each card that shows the frame, even if the cell is empty.
- A frame's smallest size is in whole points, from 4 up to its full size. It starts at the full size, and such a frame doesn't shrink, however its full size is changed. A frame that shrinks keeps its smallest size as the full size changes, until the two meet.
- A design prints faces and backs until faces only is chosen. That's a change to the design, like the paper and the flip.

### Fitting
- A card is also listed if two frames' letters collide, if it has an unknown symbol or a character that can't be printed, or if a frame names a column that the list doesn't have.
- A letter is the box around its ink. If it's on another frame's letter or outline, that's a problem in both frames. Letters may lie within another frame's outline if they're clear of its line, and two outlines may cross.
- Characters that the font lacks, right-to-left scripts and accents that don't combine with their letter print as �.
- Lines break only at spaces and line breaks. A word that's too wide is cut off. What's cut off is left out of the print.
- In a symbol row, a number from 1 to 99 repeats the symbol after it. Any other number, such as 2.5, or a single character, prints as it is.
- Fullness counts the lines that are used, so a wide word doesn't count until it's cut.
- Any change to the design, and not only a resize, shows the card that fits the selected frame worst.
- The list of cards has those with problems first, the fullest at the top, and then the rest in the card list's order.

### Shrinking
- Frames that don't shrink are in place first, and so are all outlines. The others take their sizes from last to first in Tab order, and each keeps clear only of the letters already in place.
- Shrunk type prints as if its size were the frame's full size. That size depends only on the card and the design as they are now.
- Type doesn't shrink for something that can't be printed, or on a card that doesn't show its frame.
- If the selected frame can shrink, its line says so when the card that's shown hides it. That line may take two rows.
- The print dialog says how many cards have shrunk type, if any have, and the smallest size that any has shrunk to. That's of the whole list, whichever cards are then printed, and a card with a quantity of 0 counts.

### Warnings
- Values are compared as in conditions, and a card with a quantity of 0 counts for both kinds of warning. There's none for “filled in” or “empty”, or for a cell of white space in a column with no name.
- The frames' warnings come first, and then one for each card, in the list's order. A warning lists no card and marks none.
- The main screen shows the warnings whichever frame is selected, in up to three rows at 80×24, and more on a taller screen. If they don't all fit, it shows the first and says how many more there are. The print dialog has them all, and scrolls if it has to.

### Marks
- The paper, the flip, the order of rows and anything that isn't printed are no part of a card's look. Nor is the choice between characters with the same outline, such as the two hyphens, or ★ in either weight.
- A card is compared with its last printing only, whether or not that had backs. So one that goes back to an earlier look is changed.
- Cards with one look share their copies. If there are too few, each that isn't changed gets a `+`, and `m` prints it in its full quantity.
- A card's copies are spare once it's renamed, changed or removed, and any card with their look takes them over. So a renamed card is unchanged if its name isn't printed, but one that comes to look like another is changed while that other keeps its copies. If the spares are too few, a card that was printed with another look stays changed, and a card with a new name gets a `+`.
- A card that isn't changed with backs has its face on paper too, and a deck that has no marks with backs has none with faces only. So a card can take over the copies of one that keeps its face and gets a new back. If its own back is edited before the next printing, those are no longer its copies, and it gets a `*` with faces only too.
- A card that was last printed without its back takes no spare copies with that back. That's remembered by its name, until a printing leaves no row of that name changed. Meanwhile a new duplicate of any row with that name makes both changed. A card that's renamed may take spares as usual, and one that's edited may be taken for a row of its name that has since been edited or removed.
- A row with a quantity of 0 keeps its last printing, even if it's edited, until another card takes its look or is printed under its name. It counts as printed along with a row that has its name and its look, and loses its back along with one that has its name and both its sides.
- A `printed.json` from before faces only tells of a face only if, when the game is opened, some card has both sides as they were printed. The next printing saves what was found.

### Printing
- A card that doesn't fit may be printed, once it's listed. If the card list changed just before the key to print was pressed, nothing is printed, so that she can see its problems first.
- With faces only, the print dialog says that there will be no backs, the PDF asks the printer for one side of the paper, and the message after printing says so too, and names no flip.
- With faces only, the back's text and the flip can still be set, and a frame on the face that's tied to the `back` column counts like any other.

### Files
- `cards.csv` can't be a link to a file outside the folder.
- A folder can be open in only one copy of the program.
- A damaged `template.json` or `printed.json` stops the program from starting, and is left as it is.
- Before `template.json` is saved over, it's copied if its bytes aren't those that were last read, saved or copied. The copy's number is one above the highest of its kind in the folder. A copy that's made as the program ends is named on the terminal.
- If the copy can't be made, or yet another file arrives during the save, the design counts as one that can't be saved, even if the change is undone. Such a design is tried again every half second, and is written to the terminal if the program ends first.
- A missing `template.json` is saved again at the next change or on quitting, and no sooner.
