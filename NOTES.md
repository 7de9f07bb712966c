# Notes

## Open questions
- With faces only, may editing a back bring a `*` in this one case? A card that takes over another's copies, while the other keeps its face and gets a new back, isn't changed with backs, so by rule 15 it isn't with faces only. If its back is edited before the next printing, those copies are no longer its own, and it is changed like any that has come to look like another. Never marking such a card would go against rule 6.

## Rules that must always hold
1. My text is never cut off without that card being listed.
2. When I resize a frame, no card fits it worse than the one that I'm shown.
3. Each card prints in exactly the quantity that I stated.
4. When I flip a sheet that's printed with backs, each card has its own back exactly behind it.
5. A card counts as changed only when it would look different in print.
6. A card that changed stays changed until its sheets have been saved, or I have spare copies of its new look.
7. My card list and my earlier sheets are never overwritten.
8. No outline ever prints through a letter or symbol without that card being listed.
9. My type is never smaller than I allowed, or smaller than that card needs.
10. A card that fits without shrinking prints just as it would if nothing could shrink, and doesn't become changed.
11. Leaving out the backs never moves, drops or alters a face on my sheets.
12. A game that prints faces and backs works just as it did before there was a choice.
13. A design that I put in my game's folder is never saved over without a copy being kept.
14. A row with a quantity of 0 never hides another card's missing back.
15. Choosing faces only never makes a card changed.

## Other rules
### The card list
- Column names and the values in conditions are compared without regard to case, and cells are trimmed. In a value, it doesn't matter how an accent was typed, and any run of white space counts as one space, including no-break spaces and line breaks. The menu offers each value once, with single spaces.
- Cells may be separated by commas, semicolons, tabs or bars, and the row of column names says which. If it has several kinds, it's the one that sets apart a name or a quantity column. A row with more cells than there are columns, even empty ones, or two columns with one name, makes the whole list unusable, and nothing prints until that's mended.
- A list that isn't UTF-8 is refused, with the advice to save it from the spreadsheet as “CSV UTF-8”.
- Nothing in a column with no name is printed, or offered to a frame.
- A card is named by its `name` or `title`, or else by the first column that isn't its quantity. Names needn't be unique.
- The quantity is in the first of `quantity`, `qty`, `copies` and `count` that the list has. With none of them, each card prints once.
- A quantity is a whole number from 0 to 9,999. A card with any other, or a blank, is listed, and nothing prints until it's mended.

### Fitting
- A card is also listed if two frames' letters collide, if it has an unknown symbol or a character that can't be printed, or if a frame names a column that the list doesn't have.
- A card is listed if one frame's outline, which is the outer 0.2 mm of the frame, overlaps a letter or symbol that another frame prints. As when letters collide, a letter is the box around its ink, and it's a problem in both frames. The outline of a frame that's shown counts even if its cell is empty.
- Letters may lie within another frame's outline if they're clear of its line, and two outlines may cross.
- Characters that the font lacks, right-to-left scripts and accents that don't combine with their letter print as �.
- Lines break only at spaces and line breaks. A word that's too wide is cut off. What's cut off is left out of the print.
- In a symbol row, a number from 1 to 99 repeats the symbol after it. Any other number, such as 2.5, or a single character, prints as it is. A comma separates like a space, even inside a number, so `1,5 coin` is a 1 and five coins.
- Frames are at least 3 mm each way, and type is 4 to 144 points. An outline takes 1 mm from each side of its frame.
- “Fits worst” is about the frame that's being resized. Fullness counts the lines that are used, so a wide word doesn't count until it's cut. It's measured at the size that prints, as is every percentage.
- In one frame, a card that loses text fits worst, then one with any other problem there, and then one that fits. Among equals, the one with the smaller type is worse, and then the fuller.
- When no card is listed, the worst in the deck is the one that shrank by the most points in any one frame, and among equals the fullest.
- The list of cards has those with problems first, the fullest at the top, and then the rest in the card list's order.
- Any change to the design, and not only a resize, shows the card that fits the selected frame worst.
- Cards are from 20×20 to 196×265 mm. Changing their size stretches the frames, but not the type.
- A game with no design gets a frame for each of `title` (or `name`), `cost`, `type`, `symbols`, `rules` and `power` that it has.

### Shrinking
- A frame's smallest size is in whole points, from 4 up to its full size. It starts at the full size, as it does in a design that was saved without one, and such a frame doesn't shrink.
- Changing the full size doesn't make a frame shrink. One that shrinks keeps its smallest size, until the full size comes down to that, when it stops shrinking.
- On each card, a frame takes the first size, going down by half points, at which it loses no text and its letters are clear of other frames' outlines and letters. If no size is clear, it takes the largest that loses no text. If every size loses text, it takes the smallest.
- Frames that don't shrink are in place first, and so are all outlines. The others take their sizes from last to first in Tab order, and each keeps clear only of the letters already in place.
- All of a frame's letters and symbols have one size, and print as if it were the frame's full size. It depends only on the card and the design as they are now.
- Backs never shrink, and a frame hasn't shrunk on a card that doesn't show it. Type doesn't shrink for something that can't be printed, and a card isn't listed for having shrunk.
- If the selected frame can shrink, its line gives the smallest size, and the size on the card that's shown or else that the card doesn't show it. That line may take two rows.
- The print dialog says how many cards have shrunk type, if any have, and the smallest size that any has shrunk to. That's of the whole list, whichever cards are then printed, and a card with a quantity of 0 counts.

### Warnings
- There's a warning for each frame that shows “if” or “unless” a column is some value, while no card has that value in that column. Values are compared as in conditions, and a card with a quantity of 0 counts. It names the frame, the column and the value.
- There's none for “filled in” or “empty”, for a list with no cards, or for a column that the list lacks.
- Each card that has anything but white space in a column with no name gets one warning, which names it, even if its quantity is 0. These come after the frames' warnings, in the list's order.
- The main screen shows the warnings whichever frame is selected, in up to three rows at 80×24, and more on a taller screen. If they don't all fit, it shows the first and says how many more there are. The print dialog has them all, and scrolls if it has to.
- A warning lists no card, marks none and stops no printing.

### Printing
- A card that doesn't fit may be printed, once it's listed.
- A higher quantity isn't a change. The card gets a `+`, and the print dialog offers to add it, in its full quantity.
- A card's look is the ink on the sides that print, and its size. The paper, the flip, the order of rows and anything that isn't printed don't count. Nor does the choice between characters with the same outline, such as the two hyphens, or ★ in either weight.
- A card is compared with its last printing only. So one that goes back to an earlier look is changed, and one that was out of the list during the latest printing comes back as changed. One that stayed in with a quantity of 0 is remembered, even if it was edited, until another card takes its look or is printed under its name.
- A card that's renamed is unchanged if its name isn't printed. One that comes to look like another card, which is still in the list, is changed, until that card is changed or removed and its copies are spare. A card that was printed with another look stays changed if there are too few of those, and a card with a new name gets a `+`.
- Rows that share a name aren't told apart by their order. So a row that's edited to look as another of that name did may get a `+` and not a `*`.
- Cards count as printed once their PDF is saved. A row with a quantity of 0 counts as printed along with another that has its name and its look.
- If the card list changed just before the key to print was pressed, nothing is printed, so that she can see its problems first.

### Faces only
- A new game prints faces and backs, and so does a design that was saved without the choice. It's a change to the design, like the paper and the flip.
- With faces only, the PDF has just each sheet's page of faces, with its cut lines, and asks the printer for one side of the paper.
- The print dialog then says that there will be no backs, and the message after printing says to print on one side, and names no flip.
- No card is then listed for its back, and its percentage is that of its face. A frame on the face that's tied to the `back` column counts like any other.
- A card that's flipped over is then blank, and says that its back isn't printed. The back's text and the flip are kept, and can still be set.
- With faces only, a card's face is compared with its last printing, whether or not that had backs. So editing a back changes no card, but for the open question above.
- A card that isn't changed with backs isn't with faces only, and if no card has a mark with backs, none has one with faces only. Cards with one face share their copies, so if there are too few, each gets a `+`.
- With faces and backs, a card that was last printed without its back is changed, and so is one whose back was edited in the meantime. The others keep their marks.
- A card that was last printed without its back stays changed until it's printed with one, even if there are spare copies with that back. A row with a quantity of 0 loses its back along with another that has its name and both its sides.
- A missing back is remembered by the card's name, until a printing leaves no row of that name changed. Meanwhile a new duplicate of any row with that name makes both changed. A card that's renamed may take spare copies as usual, and one that's edited may be taken for a row of its name that has since been edited or removed.
- A `printed.json` from before there was a choice doesn't tell faces from backs. So a face from it counts as printed only if, when the game is opened, some card has both sides as they were printed. The next printing saves what was found.

### Files
- `cards.csv` can't be a link to a file outside the folder.
- A folder can be open in only one copy of the program.
- A damaged `template.json` or `printed.json` stops the program from starting, and is left as it is.
- Before `template.json` is saved over, it's copied if its bytes aren't those that were last read, saved or copied. The copy's number is one above the highest of its kind in the folder.
- If the copy can't be made, or yet another file arrives during the save, the design counts as one that can't be saved, even if the change is undone. It's tried again every half second.
- A copy that's made as the program ends is named on the terminal.
- A missing `template.json` is saved again at the next change or on quitting, and no sooner.
- If the design can't be saved when the program ends, it's written to the terminal.
