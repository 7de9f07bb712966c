# cardfit

Design one card face in the terminal, and see at once which cards in your deck don't fit it. Then print sheets with matching backs, or faces only, for the whole deck or only for the cards that changed.

    stet build
    tmp/main --sample tides    # starts the folder tides with a sample card list
    tmp/main tides             # carries on with it

Two of the sample's cards don't fit. Press Tab four times to select the rules, and hold Shift with the arrows to resize them: the card that fits worst is shown as you go. Press `p` to print, and `?` for all the keys and symbols. The terminal should be at least 80 by 24, and a larger one shows the card better.

| Keys | |
|-|-|
| Tab | select the next frame |
| arrows or `hjkl` | move it by 1 mm. With Shift, resize it |
| `t` `s` `x` | add a text box, add a symbol row, remove the frame |
| `c` `i` | tie it to another column, show it only on some cards |
| `+` `-` `b` `a` `v` `o` | type size, bold, alignment across and down, outline |
| `<` `>` | lower or raise the smallest size that its type may shrink to |
| `n` `N` `w` `f` | next, previous and worst card, flip the card over |
| `d` | card size, text on the back, paper, which edge the printer flips, and whether backs print |
| `u` `U` `p` `q` | undo, redo, print, quit |

## Type that shrinks
Select the sample's title and press `<` three times. Its type may now shrink from 13 to 10 pt, and does so only on the Admiral, so no other card has to be printed again. Press `>` until the smallest size meets the full size, and it stops shrinking.

Type shrinks by half points, until it loses no text and is clear of other frames' outlines and letters. If two frames that can shrink run into each other, the one that's earlier in Tab order gives way. A card that still doesn't fit is listed.

In the list of cards, `↓` marks one on which any type has shrunk, and beside a frame it counts the cards on which that frame has. The selected frame's line reads like `13 pt (smallest 10, here 10.5)`, where “here” is the card that's shown.

## Faces only
If your cards go in sleeves, press `d` and then `o`, which switches between `faces and backs` and `faces only`. With faces only, the PDF has just one page for each sheet, with its cut lines. No card is listed for its back, and a card that you flip with `f` says that its back isn't printed. The back's text and the flip are kept for when you want backs again.

Only faces are then compared with the last printing, so choosing faces only or editing a back changes no card. When you go back to faces and backs, a card is changed if it was last printed without the back that it now has.

## Your card list
Save it from your spreadsheet as `cards.csv`, in the format “CSV UTF-8”, in a folder for the game. The screen follows the file each time that you save it.

    title,quantity,cost,rules,back
    Smuggler,3,2 coin,{tap}: Gain 2 {coin}.,
    Squall,2,,Each ship takes 1 {bolt}.,Event

Any column can fill a frame. `quantity` says how many copies to print, and `back` gives a card its own back. Write symbols as `2 coin, sword` for a symbol row, and as `{coin}` in text.

In the list of cards, `✗` marks one that doesn't fit, `*` one that looks different from its last printing, and `+` one that needs more copies than were printed. The percentage is how full its fullest frame is, at the size that prints.

A card also doesn't fit if one frame's outline runs through another's letters or symbols. A line that starts with `⚠` warns of a frame that depends on a value that no card has, as when you rename a type in the list. Press `i` on that frame to choose another value. A warning stops no printing.

The design saves itself in `template.json`. Each printing makes a new PDF, from `sheets-001.pdf` on, and is noted in `printed.json`. Print the PDF at actual size, on both sides of the paper, or on one with faces only.

Printing only the changed cards has three limits:
- A card that was out of the list during the latest printing comes back as changed, even if it looks the same. To set a card aside, give it a quantity of 0.
- Rows that share a name aren't told apart by their order. If your Goblins of power 1 and 2 go up to 2 and 3, the first row is taken for the old Goblin of power 2, and gets a `+` if it needs more copies. So print the cards marked `+` too, with `m` in the print dialog.
- Versions before faces only didn't note faces apart from backs. If one of those made the last printing, a card whose back was edited before you opened the game counts as changed even with faces only, until it's printed again.

## How far it's checked
The numbers are those of the rules in NOTES.md. The proofs start from the card list once it's been read, and stop at the sheets and artwork that the PDF is written from. They're about calls that finish, so they don't rule out a crash.

These are proved:
- **Text (1).** Unless a card is listed, every letter of each frame that it shows, and of its back if backs print, is in the artwork that goes to the PDF, inside its frame, and no frame hangs off the card. The artwork has no other letters or outlines. A card is listed just when it loses text, has something unprintable, has letters that collide with another frame's letters or outline, or lacks a column or a quantity, and that list is never out of date with the design. Reading cells into letters, deciding which frames a card shows and what its back says, wrapping lines and reading each glyph's box from the font are only tested.
- **The worst card (2).** After a resize, if any card loses text in that frame, so does the one that's shown. If any has a problem there, so does the one that's shown. Among cards that fail alike, or if all fit, none has smaller type there, and none with the same size is fuller. If no card is listed, the deck's worst has shrunk the most in one frame, and is the fullest of those. The measure of fullness is only tested.
- **Quantities and backs (3, 4).** The file that a printing saves is written from sheets on which each card that you asked for has exactly its quantity of places, and the others have none. Each card is drawn from its own layout. Places are full size, within the margins and apart, and if backs print, each has its own back exactly behind it, the right way up for the design's flip. If any copy is due, the printing does try to save that file. The sizes of the papers and the cut lines are only tested.
- **Looks (5).** Two cards of one size, with the same glyphs and outlines in the same places, have the same look. Any difference in those gives another look, short of a collision of SHA-256. A card is marked by the look of the artwork that it prints from. It isn't changed if the last printing noted its name and look, and is changed if that noted no card with its look. For the cases in between, such as a renamed card or one that takes over another's look, it's only tested that the marks leave you a whole deck. That two glyphs count as one just when they have the same outline is only tested, on nearly every character that can be printed.
- **What a printing notes (6).** Only a printing notes cards, and only after its PDF is saved. The cards on its sheets are then not changed. A changed card that was left out stays changed, unless a row with the same name and look was printed, and no other card becomes changed. A card that isn't changed has a `+` just when such cards need more copies of its look than the note has. Counting those copies, remembering a changed card that was left out, reading the note back, and what's left after a power cut or a failing disk are only tested.
- **Your files (7).** The design and `printed.json` are the only files that are ever saved over, and none is removed or renamed. That those two are saved under the right names is only tested.
- **Outlines (8).** Unless a card is listed, no outline's line overlaps the box around any letter or symbol that prints on that side, even in its own frame. Where one does, both frames have a problem. That the PDF draws the line where it was measured is only tested.
- **Shrinking (9, 10).** All of a frame's letters have one size, from its smallest to its full size, and at every larger half point the frame would lose text or run into another frame's letters or outline. It's the first size that loses no text and is clear of what's already in place, or else the largest that loses no text, or else the smallest. Backs keep their size. If at full size no frame of a card loses text and nothing collides, its face is laid out just as at full size. That this is the ink that earlier versions printed is only tested, as are the keys and what the screen says of sizes.
- **Faces only (11, 12).** Given the same copies to print, the sheets have the same places whether or not backs print, and each card has the same ink on its face. With faces only, a card's artwork has no back, it's listed only for a frame on its face or for its quantity, and its fullness is that of its fullest frame. A printing is noted for the sides that were chosen, as under (6). That the PDF leaves out the pages of backs, that with backs it's the file that earlier versions made, and how the marks carry over when you switch or open an earlier game are only tested.
- **Warnings.** A frame gets a warning just when the list has cards and the condition's column, and a condition such as “if type is Unit” holds for no card, or one such as “unless type is Event” holds for all. The warning has that frame, column and value, and is never out of date. Comparing values, the warning's wording and its place on the screen are only tested.

The rest is tested, including the screen and the keys, reading the card list, and writing the PDF. The scripts in `test/` run the built program and read its PDFs back:
- `printing.py` and `faces.py` check text, quantities, backs and cut lines against the card list, with symbol rows, bold type, outlines and frames that only some cards show.
- `outlines.py` prints frames that lie across each other, and checks that a card is listed just when its letters are cut off, collide or have a line through them.
- `shrinking.py` prints such frames with and without a smallest size, and checks the size of every glyph, which cards are listed, and that a card that fitted keeps its ink.
- `sleeves.py` prints games with and without backs, and checks that the pages of faces are the same.
- `playtests.py` edits a game at random, and checks that a printing of the changed cards has just those whose ink differs from their last printing.
- `glyphs.py` prints each character, and checks its outline and its look.

The PDFs haven't been tried in a PDF viewer or on a printer.

Cards are set in DejaVu Sans Condensed, whose license is in `fonts/`.
