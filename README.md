# cardfit

Design one card face in the terminal, and see at once which cards in your deck don't fit it. Then print sheets with matching backs, or faces only, for the whole deck or only for the cards that changed.

    stet build
    tmp/main --sample tides    # starts the folder tides with a sample card list
    tmp/main tides             # carries on with it

Two of the sample's cards don't fit. Press Tab four times to select the rules, and hold Shift with the arrows to resize them: the card that fits worst is shown as you go. Press `p` to print, and `?` for all the keys and symbols. The terminal should be at least 80 by 24, and a larger one shows the card better.

| Keys | |
|-|-|
| Tab | select the next frame |
| arrows or `hjkl` | move it by 1 mm. With Shift, resize it |
| `t` `s` `x` | add a text box, add a symbol row, remove the frame |
| `c` `i` | tie it to another column, show it only on some cards |
| `+` `-` `b` `a` `v` `o` | type size, bold, alignment across and down, outline |
| `<` `>` | lower or raise the smallest size that its type may shrink to |
| `n` `N` `w` `f` | next, previous and worst card, flip the card over |
| `d` | card size, text on the back, paper, which edge the printer flips, and whether backs print |
| `u` `U` `p` `q` | undo, redo, print, quit |

## Type that shrinks
Select the sample's title and press `<` three times. Its type may now shrink from 13 to 10 pt, and does so only on the Admiral, so no other card has to be printed again. Press `>` until the smallest size meets the full size, and it stops shrinking.

Type shrinks by half points, until it loses no text and is clear of other frames' outlines and letters. If two frames that can shrink run into each other, the one that's earlier in Tab order gives way. A card that still doesn't fit is listed.

In the list of cards, `↓` marks one on which any type has shrunk, and beside a frame it counts the cards on which that frame has. The selected frame's line reads like `13 pt (smallest 10, here 10.5)`, where “here” is the card that's shown.

## Faces only
If your cards go in sleeves, press `d` and then `o`, which switches between `faces and backs` and `faces only`. With faces only, the PDF has just one page for each sheet, with its cut lines. No card is listed for its back, and a card that you flip with `f` says that its back isn't printed. The back's text and the flip are kept for when you want backs again.

Only faces are then compared with the last printing, so choosing faces only changes no card. Nor does editing a back, unless a card has taken over another's copies since the last printing. When you go back to faces and backs, a card is changed if it was last printed without the back that it now has.

## Your card list
Save it from your spreadsheet as `cards.csv`, in the format “CSV UTF-8”, in a folder for the game. The screen follows the file each time that you save it.

    title,quantity,cost,rules,back
    Smuggler,3,2 coin,{tap}: Gain 2 {coin}.,
    Squall,2,,Each ship takes 1 {bolt}.,Event

Any column can fill a frame. `quantity` says how many copies to print, and `back` gives a card its own back. Write symbols as `2 coin, sword` for a symbol row, and as `{coin}` in text.

In the list of cards, `✗` marks one that doesn't fit, `*` one that looks different from its last printing, and `+` one that needs more copies than were printed. The percentage is how full its fullest frame is, at the size that prints.

A card also doesn't fit if one frame's outline runs through another's letters or symbols. A line that starts with `⚠` warns of a frame that depends on a value that no card has, as when you rename a type in the list. Press `i` on that frame to choose another value. Another kind names a card that has text in a column with no name, which never prints. That's often a comma outside quotes, which pushes the end of a text into the next column. Text that slips into a named column isn't noticed. A warning stops no printing.

The design saves itself in `template.json`. Each printing makes a new PDF, from `sheets-001.pdf` on, and is noted in `printed.json`. Print the PDF at actual size, on both sides of the paper, or on one with faces only.

If `template.json` is replaced while the game is open, as in a synced folder, the design on your screen carries on. The other file is left alone until your next change, and is then copied before it's saved over, to `template-001.json` and so on. The screen names the latest copy until you quit. To use a copy, quit and rename it `template.json`. The program looks once more just before its new file takes the name, so only a file that arrives in that last instant would be missed.

Printing only the changed cards has three limits:
- A card that was out of the list during the latest printing comes back as changed, even if it looks the same. To set a card aside, give it a quantity of 0.
- Rows that share a name aren't told apart by their order. If your Goblins of power 1 and 2 go up to 2 and 3, the first row is taken for the old Goblin of power 2, and gets a `+` if it needs more copies. So print the cards marked `+` too, with `m` in the print dialog.
- Versions before faces only didn't note faces apart from backs. If one of those made the last printing, a card whose back was edited before you opened the game counts as changed even with faces only, until it's printed again.

## How far it's checked
The numbers are those of the rules in NOTES.md. The proofs start from the card list once it's been read, and end at what the PDF is written from: the ink of each card, and its places on the sheets. They don't rule out a crash.

All of the rules below rely on some jobs that are only tested:
- reading the card list, and turning its cells into letters and symbols
- comparing a cell with a condition, which decides the frames that a card shows, and choosing what its back says
- wrapping lines, measuring how full a frame is, and reading the box around each letter from the font
- writing the PDF, with its cut lines, and the sizes of the papers
- the screen and the keys

Given those, these are proved:
- **Text (1).** Unless a card is listed, every letter of each frame that it shows prints inside that frame, and so does every letter of its back, if backs print. A card has no other letters or outlines, and no frame hangs off it. It's listed just when it loses text, has something unprintable, has letters that run into another frame's letters or outline, or lacks a column or a quantity. That list is never out of date with the design.
- **The worst card (2).** After a resize, you're shown a card that loses text in that frame, if any does, or else one with another problem there, if any has one. Among such cards, or among all if they all fit, it's the fullest of those with the smallest type there. If no card is listed, the deck's worst is the fullest of those that shrank the most in one frame.
- **Quantities and backs (3, 4).** Each card that you asked for is on the sheets in exactly its quantity, with its own ink, and no other card is. Copies are full size, within the margins and don't overlap. If backs print, each has its own back exactly behind it, the right way up for the flip that you chose. If there's any copy to print, the program tries to save the PDF.
- **Changed cards (5).** A card's *look* is its size and the ink on the sides that print. Cards with the same letters and outlines, in the same places, sizes and colors, have the same look, and any difference gives another, short of a collision of SHA-256. A card isn't changed if `printed.json` has its name with its look, unless that name still needs backs and has more such rows than were printed. It's changed if that has no card with its look. With faces only, a card that isn't changed with backs is taken to be there too. For the cases in between, such as a renamed card, it's only tested that printing the `*` and `+` cards leaves you a whole deck. It's also only tested that two characters count as one just when they have the same shape.
- **After a printing (6).** While a game is open, only a printing makes cards count as printed, and only after its PDF is saved. Its cards are then not changed. A changed card that was left out stays changed, unless a row with the same name and look was printed, and no other card becomes changed. All of that is about the marks for the sides that you printed. The rest is only tested: the counts of copies wanted and printed that give a card its `+`, remembering a left-out card's earlier look, the marks when you open the game again, and what's left after a power cut or a failing disk.
- **Your files (7).** The program saves over just two files, the design and `printed.json`, and never removes or renames one. That it uses the right names for those two is only tested.
- **A design that arrives (12).** The design's file is only saved over by a call that first checks it against contents that the program already knew, or of which it has saved an exact copy under a new name. The rest is only tested: what it takes to be known, naming the copy on the screen, leaving the file alone if nothing changes, and saving a missing one again.
- **Outlines (8).** Unless a card is listed, no outline crosses the box around any letter or symbol on that side, even in its own frame. Where one does, both frames have a problem.
- **Shrinking (9, 10).** All of a frame's letters have one size, between its smallest and its full size. At every larger half point, the frame would lose text or run into another frame's letters or outline. It takes the largest size that loses no text and is clear of the frames that it gives way to, or else the largest that loses no text, or else its smallest. Backs never shrink. If at full size a card's face loses no text and nothing on it collides, it's laid out just as if nothing could shrink. That earlier versions printed such a card the same way is only tested.
- **Faces only (11).** For the same copies, each face has the same ink and the same place on the sheets, whether or not backs print. With faces only, no card is listed for its back, and its percentage is that of its face. It's only tested that the PDF then leaves out the pages of backs, and that with backs it's the PDF that earlier versions made.
- **Missing backs (13).** After a printing of faces only, each card on its sheets is changed when it's compared by both sides, whatever other rows the list has. So is a row with the same name and both the same sides, and no other card gains or loses that mark. That it stays changed through later edits is only tested.
- **Choosing faces only (14).** With faces only, no card is changed that wouldn't be with backs, whatever has been printed. It's only tested that a deck with no marks gets no `+`.
- **Warnings.** A frame gets a warning just when it depends on a value that no card has, as in “if type is Unit” or “unless type is Event”, so long as the list has cards and that column. The warning has that frame, column and value, and is never out of date. Each card that was read as having text in a column with no name has a warning too, and there are no others. Finding that text, and the order of the warnings, are only tested.

The scripts in `test/` run the built program and read its PDFs back:
- `printing.py` and `frame_kinds.py` check text, quantities, backs and cut lines against the card list, with symbol rows, bold type, outlines and frames that only some cards show.
- `outlines.py` prints frames that lie across each other, and checks that a card is listed just when its letters are cut off, collide or have a line through them.
- `shrinking.py` prints such frames with and without a smallest size, and checks the size of every glyph, which cards are listed, and that a card that fitted keeps its ink.
- `faces_only.py` prints games with and without backs, and checks that the pages of faces are the same.
- `playtests.py` edits a game at random, and checks that a printing of the changed cards has just those whose ink differs from their last printing.
- `glyphs.py` prints each character, and checks its outline and its look.

The PDFs haven't been tried in a PDF viewer or on a printer.

Cards are set in DejaVu Sans Condensed, whose license is in `fonts/`.
