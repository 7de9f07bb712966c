# Reviews
The owner has settled all that's below. The first review's two bugs are fixed, as are text in a column with no name, a design that's replaced, and spaces in a value. The rest stays as built.

## 2027-01-09, at 123e2b3
I found two small bugs, both in how the marks carry over a switch between `faces only` and `faces and backs`. Neither loses text or a file.

I ran the built program in a terminal and read its PDFs back. I tried:
- Odd card lists: byte-order marks, other separators, stray quotes, control characters, odd quantities and symbol rows, and a file cut short.
- Closing the terminal just after a change, two copies at once, links, and files and folders that were replaced while in use.
- Random keys on terminals from 1×1 to 250×70, with cards of the extreme sizes, and a crowded print dialog at 80×24. Nothing panicked.
- Random edits and printings on either choice of sides, in a model of the marks, and then the cases below in the program. The model never left a card unmarked whose copies hadn't been printed.
- Each glyph's box against its points in the font, 20,000 cards, a million copies, and 1,000 cards with two overlapping frames that shrink. The slowest step took 2 seconds.

I had no PDF viewer or printer.

### Bugs
**1. Choosing faces only marks a card as changed, in a deck that's all printed.** Start a new game with this list, and print all cards. Its design prints `title`, and not `name`.

    name,title,quantity,back
    g1,Gold,3,Age I

Change the list to this. Only g1 is marked, so print the changed cards. The screen says `* 0 changed`.

    name,title,quantity,back
    g1,Gold,3,Age II
    g2,Gold,3,Age I

Now press `d`, `o` and Esc.
- Right: nothing is changed. All six Gold faces are on paper, and README.md and NOTES.md both say that choosing faces only changes no card (see also rule 5).
- Seen: `* 1 changed`, with a `*` on g2, also after a restart. Printing the changed cards makes three more Gold faces.

**2. A card that was last printed without its back isn't changed when backs are chosen again, if a row like it has a quantity of 0.** Start a new game with this list, and print all cards.

    title,quantity,notes
    Gold,1,base
    Gold,0,expansion

Choose faces only, raise the first quantity to 2, and print with `m`, which gives two faces. Then choose faces and backs.
- Right: the first Gold is changed, and printing the changed cards gives two copies with backs. NOTES.md says that “a card that was last printed without its back is changed”, and README.md agrees. Without the second row, that's what happens.
- Seen: `* 0 changed`, with a `+` on both rows. Printing the changed cards makes no PDF, though only one Gold with a back was ever printed. If you leave the quantity at 1 and print all cards with faces only, Gold has no mark at all afterward.

### For the owner to decide
I saw each of these, and don't count them as bugs. The first four are gaps that README.md or NOTES.md names.
- **Text in a column with no name is lost unlisted.** With the heading `title,quantity,rules,` and the hand-typed row `A,1,Draw two, then discard one`, the card prints “Draw two” and the screen says “all fit”. Should text in such a column bring a warning?
- **A comma in a number changes a cost unlisted.** In a symbol row, `1,5 coin` prints a 1 and five coins. Someone who writes decimals with a comma wouldn't expect that.
- **Printing the changed cards can leave a deck short if rows share a name.** Print four Goblins of power 1 and two of power 2, and raise them to 2 and 3. `c` prints only the two of power 3. The first row gets just a `+`, though its power changed and two of its copies are missing.
- **A `printed.json` from before faces only can cost a reprint of most of the deck.** With the printed sample, choose faces only and edit the back's text. Nothing is changed, but after a restart 10 of the 12 cards are. Also, a face that was edited before the game was opened stays changed with faces only when the edit is taken back, though with backs it's unchanged. I made that file by removing `faces` from a new one.
- **A `template.json` that's replaced while the game is open is saved over without a word,** at the next change to the design. That could happen with a synced folder or a checkout, while the screen does follow `cards.csv`. One that's deleted isn't saved again on quitting, unless the design has changed since.
- **A save follows a link within the folder.** If `printed.json` is a link to a `sheets-001.pdf` that doesn't exist yet, the first printing's note replaces its PDF. That's against rule 7, but I can't see a user making such a link.
- **The print dialog cuts its `m` line short,** as in “120 copies on 14 sh…”.

## 2027-01-09, at 09e4c10
I found no new bug. The code hasn't changed since the review above, so its two bugs stand, and I looked where it didn't.

I ran the built program in tmux and read its PDFs back. I tried:
- Games that five earlier versions had saved and printed, each built from its own commit: the sample, and a deck of 486 characters. They open with nothing changed and print the same PDF, byte for byte. The exception is 13 of those characters from the very first version, which commit 9199a3d says will count as changed once.
- Fourteen runs of random edits through the keys and dialogs, then undoing them all, redoing them all and restarting. Each time, the design and the PDF came back exactly.
- Pasting into the back's text and the main screen, an empty back, long menus, and scrolling through long problems in the print dialog.
- Ctrl-Z, followed by editing the list or closing the terminal, and Ctrl-C while the design can't be saved. No work was lost.
- Designs that were edited by hand, odd ways to name the folder, odd names of files in it, and lists that have a caption, one column, tabs or lone CRs.
- Where FreeType puts each character's outline in both fonts. It's never more than 1/2048 of the type's size outside the box that the program measures.
- 1,000 cards with 40 stacked frames that shrink, each shown on one type of card. A resize took under 0.2 seconds.

I had no PDF viewer or printer either.

### For the owner to decide
I saw each of these, and don't count them as bugs. Those most likely to hurt come first.
- **A value that's nearly a condition's leaves the frame off that card, unlisted.** With a frame shown “if type is Sea Unit”, a card whose type has two spaces or a no-break space between those words prints without the frame, though its type would print the same. So does `BİRİM` with “if type is Birim”, though in Turkish they differ only in case. The screen says “all fit”, and there's no warning, since another card has the value. Should these match?
- **A printing can't be repeated or taken back.** Print the sample, change Smuggler's power and print the changed cards. If you then find that the flip is wrong for your printer and switch it, `c` offers 0 copies. The dialog can only make those three cards again with the whole deck. Should it offer the last printing again?
- **Trying another card size and typing the old one doesn't bring the design back.** In the printed sample, go to 44x68 and back to 63x88. The title is now 1 mm taller and the cost 1 mm wider, so 11 of the 12 cards are changed. Undo mends it, but only until you quit.
- **A card that's set aside still counts as the worst.** Give Mutiny a quantity of 0 and resize the rules. Mutiny is shown, in place of the worst card that will print, and the print dialog says that it “will print like this”.
- **A caption above the column names is taken for them.** Start a new game whose list begins with `Tides v3,,`. It gets a design with no frames, which is saved, so it gets none of the usual frames once the caption is removed. The dialog says “Every card fits”, and prints blank faces. Should it warn of a design with no frames?
- **Letters in one frame can overlap, unlisted.** With `gggg` on one line of the rules and `ẤẤẤẤ` on the next, their boxes overlap by 0.23 mm. A Vietnamese deck could meet this.
- **The quote of lost text can join the ends of two words.** Rules of “Go to Llanfairpwllgwyngyllgogerychwyrndrobwll or Supercalifragilisticexpialidociousness now” are said to lose “obwlls”, which is “obwll” and “s”.
- **Three things are refused that a user might expect to work.** Each gives a message, and loses nothing:
  - a list with one column and a comma outside quotes, as a spreadsheet that separates by semicolons would save it
  - a `template.json` or `printed.json` that's a link to a file outside the folder, though NOTES.md says that only of `cards.csv`
  - a folder that's named as `tides/.`
