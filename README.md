# cardfit

cardfit is for a board game designer who changes her cards after every playtest. You keep your cards in a spreadsheet, and design one card face in the terminal. As you work, the program lays out the whole deck and shows you which cards don't fit. Then it makes a PDF of sheets with matching backs, either for the whole deck or just for the cards that changed.

## A first game
You need a terminal of at least 80 columns by 24 rows, and a larger one shows the card better. You can press `?` to see all the keys and symbols.

**1. Start a game.** These commands build the program, and start a game in a new folder, `tides`, with a sample list of cards.

    stet build
    tmp/main --sample tides

The top line says `12 cards, 27 copies` and `2 don't fit`. On the left is a sketch of the card that fits worst. On the right are the design's *frames*, which are the boxes that a card's text and symbols go in, and below them are the cards. A card that doesn't fit is *listed*, which means that it's at the top with a `✗`.

**2. Make the cards fit.** The Admiral's title is too long, and the title's frame is already selected. Press `<` three times, which lets its type shrink from 13 to 10 points on any card that needs it. The top line now says `1 doesn't fit`.

That card is Mutiny, whose rules are too long. Press Tab four times to select the rules, and press `J` (Shift and j) three times to make their frame 3 mm taller. Mutiny is shown as you go, since it fits that frame worst. Press `<` once to let the rules shrink a little too, and the top line says `all fit`.

**3. Print the deck.** Press `p` to print, and then `a` for all cards. The program says `sheets-001.pdf has 27 copies on 3 sheets.` Press Enter. That file is in `tides`, and you print it at actual size on both sides of the paper.

**4. Edit a card.** Leave the program running, and open `tides/cards.csv` in a spreadsheet or a text editor. In Smuggler's row, change `gain 2` to `gain 3`, and save the file. The top line says `* 1 changed`, and Smuggler has a `*` in the list of cards.

**5. Print just the changed cards.** Press `p`, and then `c`. The program says `sheets-002.pdf has 3 copies on 1 sheet.` Those are the three Smugglers. Press Enter, and the top line says `* 0 changed`.

Press `q` to quit. The design has saved itself, and `tmp/main tides` carries on with the game.

## Your own game
Make a folder for the game, and save your card list in it as `cards.csv`, in the format “CSV UTF-8”. Then give that folder's name to `tmp/main`. The screen follows the file each time that you save it.

    title,quantity,cost,rules,back
    Smuggler,3,2 coin,{tap}: Gain 2 {coin}.,
    Squall,2,,Each ship takes 1 {bolt}.,Event

Any column that has a name can fill a frame. `quantity` says how many copies to print, and `back` gives a card its own back. Write symbols as `2 coin, sword` for a symbol row, and as `{coin}` in text.

| Keys | What they do |
|-|-|
| Tab | Select the next frame. |
| arrows or `hjkl` | Move it by 1 mm. With Shift, resize it. |
| `t` `s` `x` | Add a text box, add a symbol row, or remove the frame. |
| `c` `i` | Tie it to another column, or give it a condition so that only some cards show it. |
| `+` `-` `b` `a` `v` `o` | Change its type size, bold, alignment across and down, and outline. |
| `<` `>` | Lower or raise the smallest size that its type may shrink to. |
| `n` `N` `w` `f` | Show the next, previous or worst card, or flip the card over. |
| `d` | Set the card size, the text on the back, the paper, which edge the printer flips, and whether backs print. |
| `u` `U` `p` `q` | Undo, redo, print or quit. |

| Sign | What it means |
|-|-|
| `✗` | The card doesn't fit. Show that card to see why. |
| `*` | The card is changed, because it looks different from its last printing, or hasn't been printed yet. |
| `+` | The card looks the same, but needs more copies than were printed. In the print dialog, `m` prints these along with the changed ones. |
| `↓` | Some type has shrunk on the card. Beside a frame, it counts the cards on which that frame has. |
| `%` | This is how full the card's fullest frame is, at the size that prints. |
| `⚠` | This is a warning, which stops no printing. Either a frame depends on a value that no card has, and `i` lets you choose another, or a card has text in a column with no name, which never prints. That's often from a comma outside quotes. |

### Type that shrinks
If you let a frame's type shrink, it does so by half points, and only on the cards that need it, until it loses no text and is clear of other frames' outlines and letters. If two frames that can shrink run into each other, the one that's earlier in Tab order gives way. A card is listed only if it still doesn't fit. The selected frame's line reads like `13 pt (smallest 10, here 10.5)`, where “here” is the card that's shown.

### Faces only
If your cards go in sleeves, press `d` and then `o`, which switches between `faces and backs` and `faces only`. With faces only, the PDF has just one page for each sheet, with its cut lines. No card is listed for its back, and a card that you flip says that its back isn't printed. The back's text and the flip are kept for when you want backs again.

Only faces are then compared with the last printing, so choosing faces only changes no card. Nor does editing a back, unless a card has taken over another's copies since the last printing. When you go back to faces and backs, a card is changed if it was last printed without the back that it now has.

### The game's files
The design is saved in `template.json`. Each printing makes a new PDF, and is noted in `printed.json`.

If `template.json` is replaced while the game is open, as in a synced folder, the design on your screen carries on. The other file is left alone until your next change, and is then copied before it's saved over, to `template-001.json` and so on. The screen names the latest copy until you quit. To use a copy, quit and rename it `template.json`.

## Limits
These are limits of the card list.
- The column names have to be the first row that isn't empty.
- A comma outside quotes pushes the end of a text into the next column. If that column has a name, the slip isn't noticed.
- In a symbol row, a comma separates like a space, so `1,5 coin` is a 1 and five coins.
- In a condition, Turkish `İ` doesn't match `i`.

These are limits of designing.
- The sketch is rough, and may end a line that fits with “…”. Only `✗` says that text is cut.
- A card with a quantity of 0 is still listed, and can be the worst.
- Going to another card size and back can move frames by 1 mm, which changes cards. Undo mends it.
- A `template.json` that arrives in the last instant of a save is saved over with no copy.

These are limits of printing.
- A card that was out of the list during the latest printing comes back as changed, even if it looks the same. To set a card aside, give it a quantity of 0.
- Rows that share a name aren't told apart by their order. If your Goblins of power 1 and 2 go up to 2 and 3, the first row is taken for the old Goblin of power 2, and gets a `+` if it needs more copies. So print the cards marked `+` too.
- Versions before faces only didn't note faces apart from backs. If one of those made the last printing, a card whose back was edited before you opened the game counts as changed even with faces only, until it's printed again.
- The PDFs haven't been tried in a PDF viewer or on a printer.

## What is proved, and what is only tested
What's proved has been checked by a machine for every deck and every design. What's tested has been tried on examples, many of them random. The proofs begin once your card list has been read, and end just before the PDF is written, when each card's ink and its places on the sheets are known. They don't rule out a crash.

### Proved
The numbers are those of the rules in NOTES.md.

- **No text is lost unnoticed (1).** Unless a card is listed, every letter of each frame that it shows prints inside that frame, and so does every letter of its back, if backs print. A card has no other letters or outlines, and no frame hangs off it. It's listed just when it loses text, has something unprintable, has letters that run into another frame's letters or outline, or lacks a column or a quantity. That list is never out of date with the design.
- **No outline spoils a letter unnoticed (8).** Unless a card is listed, no outline crosses the box around any letter or symbol on that side, even in its own frame. Where one does, both frames have a problem.
- **You're shown the worst card (2).** After a resize, you see a card that loses text in that frame, if any does, or else one with another problem there, if any has one. Among such cards, or among all if they all fit, it's the fullest of those with the smallest type there. If no card is listed, the deck's worst is the fullest of those that shrank the most in one frame.
- **Type shrinks no more than it must (9, 10).** All of a frame's letters have one size, between its smallest and its full size. At every larger half point, the frame would lose text or run into another frame's letters or outline. It takes the largest size that loses no text and is clear of the frames that it gives way to, or else the largest that loses no text, or else its smallest. Backs never shrink. A face that loses no text and has no collision at full size is laid out just as if nothing could shrink.
- **Quantities are exact, and backs line up (3, 4).** Each card that you asked for is on the sheets in exactly its quantity, with its own ink, and no other card is. Copies are full size, are within the margins and don't overlap. If backs print, each copy has its own back exactly behind it, the right way up for the flip that you chose. If there's any copy to print, the program tries to save the PDF.
- **Only a card's look makes it changed (5).** Its *look* is its size and the ink on the sides that print. Cards with the same letters and outlines, in the same places, sizes and colors, have the same look. Any difference gives another, except by a chance that's too small to matter. A card is changed if no card with its look is noted as printed. It isn't changed if it's noted with its name and its look, unless a card of that name still needs its back and you have more such rows than were printed. With faces only, a card that isn't changed with backs counts as noted too.
- **Cards count as printed only once their PDF is saved (6).** While a game is open, nothing but a printing notes them as printed. For the sides that you printed, its cards are then not changed, and no other card becomes changed. A changed card that was left out stays changed, unless a row with the same name and look was printed.
- **Leaving out the backs alters no face (11, 14).** For the same copies, each face has the same ink and the same place on the sheets, whether or not backs print. With faces only, no card is listed for its back, its percentage is that of its face, and no card is changed that wouldn't be with backs.
- **A missing back is noticed (13).** If you go back to faces and backs after a printing of faces only, each card on its sheets is changed, whatever other rows the list has. So is a row with the same name and both the same sides, and no other card gains or loses that mark.
- **Your files are safe (7, 12).** The program saves over just two files, the design and its note of what's printed, and never removes or renames one. Before it saves over the design, it checks that the file holds something that it already knew of, or has just copied exactly to a new name.
- **Warnings are right.** A frame gets one just when it depends on a value that no card has, as in “if type is Unit” or “unless type is Event”, so long as the list has cards and that column. The warning names that frame, column and value, and is never out of date. Each card that was read as having text in a column with no name gets one too, and there are no others.

### Only tested
All of the proofs rely on these jobs, which are only tested:
- reading the card list, and turning its cells into letters and symbols
- comparing a cell with a condition, and choosing what a card's back says
- wrapping lines, measuring how full a frame is, and reading each letter's size and shape from the font
- writing the PDF, with its cut lines, its paper size, and no pages of backs with faces only
- the screen and the keys

These promises are only tested too:
- Printing the `*` and `+` cards leaves you a whole deck, even after you rename cards or make one look like another.
- The copies that give a card its `+` are counted correctly, and choosing faces only gives no `+` to a deck that has no marks.
- A card that's left out of a printing keeps its earlier look, and one that lacks its back stays changed through later edits.
- The marks are right when you open the game again, even after a power cut or a failing disk, or if an earlier version saved it.
- A card that doesn't shrink prints as it did in earlier versions, and so does a deck with backs.
- The two files that are saved over are `template.json` and `printed.json`. A design that arrives is told from the program's own, is left alone if nothing changes, and has its copy named on the screen. A missing one is saved again.
- Text in a column with no name is found, and the warnings come in order.

Some of the tests run the real program, on the example above, on a deck of 2,000 cards and on random games, and read its PDFs back. They compare every letter, outline, back and cut line with the card list, and check that a card is listed just when its ink is spoiled, and is printed again just when its ink has changed. One prints every character that the fonts allow.

Cards are set in DejaVu Sans Condensed, whose license is in `fonts/`.
