# Notes

## Open questions
- **Is a card whose quantity went up a changed card?** The spec says that only appearance counts, so it isn't. That would leave the designer short of copies without her knowing, so such a card is marked, and the print dialog offers to add it, in its full quantity.
- **Does "fits worst" mean in the frame that's being resized, or anywhere on the card?** Resizing shows the card that fits that frame worst, since that's the one that says when to stop. The list beside it always has every card that fails anywhere.
- **May a card that doesn't fit be printed?** Yes, since a playtest can't always wait. The print dialog lists it first.
- **Is a card that's taken out of the list, and put back after a printing, a changed card?** It is, though it looks as it did. That can't be told from a card that was given a new title and then its old one, which has to be printed again. The program could remember such cards, but would then leave out any that she had thrown away. A quantity of 0 sets a card aside without this.
- **Should rows that share a name be told apart by their order?** They aren't. If four Goblins of power 1 go up to 2, and two of power 2 go up to 3, the first row is taken for the old Goblin of power 2 with more copies. It gets a `+` and not a `*`, so it prints only if she adds those cards.
- **Should a word that's nearly as wide as its frame make a card the worst?** It doesn't until it's cut, since fullness counts the lines that are used. So a card at 20% can be the next to fail as a frame narrows. The longest word could count too, but would then outrank longer texts while she changes the height.
- **Should a card be listed if a condition names a value that no card has?** It isn't, since that can be meant. But renaming a type in the list then silently takes its frame off those cards.

## Rules that must always hold
1. My text is never cut off without that card being listed.
2. When I resize a frame, no card fits it worse than the one that I'm shown.
3. Each card prints in exactly the quantity that I stated.
4. When I flip a sheet, each card has its own back exactly behind it.
5. A card counts as changed only when it would look different in print.
6. A card that changed stays changed until its sheets have been saved, or I have spare copies of its new look.
7. My card list and my earlier sheets are never overwritten.
8. No outline ever prints through a letter or symbol without that card being listed.

## Other rules
### The card list
- Column names and the values in conditions are compared without regard to case, and cells are trimmed. In a value, it doesn't matter how an accent was typed.
- Cells may be separated by commas, semicolons, tabs or bars, and the row of column names says which. If it has several kinds, it's the one that sets apart a name or a quantity column. A row with more cells than there are columns, even empty ones, or two columns with one name, makes the whole list unusable, and nothing prints until that's mended.
- A column with no name is ignored, with whatever is in it.
- A card is named by its `name` or `title`, or else by the first column that isn't its quantity. Names needn't be unique.
- The quantity is in the first of `quantity`, `qty`, `copies` and `count` that the list has. With none of them, each card prints once.
- A quantity is a whole number from 0 to 9,999. A card with any other, or a blank, is listed, and nothing prints until it's mended.

### Fitting
- A card is also listed if two frames' letters collide, if it has an unknown symbol or a character that can't be printed, or if a frame names a column that the list doesn't have.
- A card is listed if one frame's outline, which is the outer 0.2 mm of the frame, overlaps a letter or symbol that another frame prints. As when letters collide, a letter is the box around its ink, and it's a problem in both frames. The outline of a frame that's shown counts even if its cell is empty.
- Letters may lie within another frame's outline if they're clear of its line, and two outlines may cross.
- Characters that the font lacks, right-to-left scripts and accents that don't combine with their letter print as �.
- Lines break only at spaces and line breaks. A word that's too wide is cut off, and type never shrinks by itself. What's cut off is left out of the print.
- In a symbol row, a number from 1 to 99 repeats the symbol after it. Any other number, such as 2.5, or a single character, prints as it is. A comma separates like a space, even inside a number, so `1,5 coin` is a 1 and five coins.
- Frames are at least 3 mm each way, and type is 4 to 144 points. An outline takes 1 mm from each side of its frame.
- In one frame, a card that loses text fits worst, then one with any other problem there, and then one that fits. Among equals, the fuller is worse.
- The list of cards has those with problems first, the fullest at the top, and then the rest in the card list's order.
- Any change to the design, and not only a resize, shows the card that fits the selected frame worst.
- Cards are from 20×20 to 196×265 mm. Changing their size stretches the frames, but not the type.
- A game with no design gets a frame for each of `title` (or `name`), `cost`, `type`, `symbols`, `rules` and `power` that it has.

### Printing
- A card's look is the ink on both of its sides, and its size. The paper, the flip, the order of rows and anything that isn't printed don't count. Nor does the choice between characters with the same outline, such as the two hyphens, or ★ in either weight.
- A card is compared with its last printing only. So one that goes back to an earlier look is changed, and so is one that was out of the list during the latest printing. One that stayed in with a quantity of 0 is remembered, even if it was edited, until another card takes its look or is printed under its name.
- A card that's renamed is unchanged if its name isn't printed. One that comes to look like another card, which is still in the list, is changed, until that card is changed or removed and its copies are spare. A card that was printed with another look stays changed if there are too few of those, and a card with a new name gets a `+`.
- Cards count as printed once their PDF is saved. A row with a quantity of 0 counts as printed along with another that has its name and its look.
- If the card list changed just before the key to print was pressed, nothing is printed, so that she can see its problems first.

### Files
- `cards.csv` can't be a link to a file outside the folder.
- A folder can be open in only one copy of the program.
- A damaged `template.json` or `printed.json` stops the program from starting, and is left as it is.
- If the design can't be saved when the program ends, it's written to the terminal.
