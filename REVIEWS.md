# Reviews

## 2027-01-09, at 123e2b3
I found two small bugs, both in how the marks carry over a switch between `faces only` and `faces and backs`. Neither loses text or a file.

I ran the built program in a terminal and read its PDFs back. I tried:
- Odd card lists: byte-order marks, other separators, stray quotes, control characters, odd quantities and symbol rows, and a file cut short.
- Closing the terminal just after a change, two copies at once, links, and files and folders that were replaced while in use.
- Random keys on terminals from 1×1 to 250×70, with cards of the extreme sizes, and a crowded print dialog at 80×24. Nothing panicked.
- Random edits and printings on either choice of sides, in a model of the marks, and then the cases below in the program. The model never left a card unmarked whose copies hadn't been printed.
- Each glyph's box against its points in the font, 20,000 cards, a million copies, and 1,000 cards with two overlapping frames that shrink. The slowest step took 2 seconds.

I had no PDF viewer or printer.

### Bugs
**1. Choosing faces only marks a card as changed, in a deck that's all printed.** Start a new game with this list, and print all cards. Its design prints `title`, and not `name`.

    name,title,quantity,back
    g1,Gold,3,Age I

Change the list to this. Only g1 is marked, so print the changed cards. The screen says `* 0 changed`.

    name,title,quantity,back
    g1,Gold,3,Age II
    g2,Gold,3,Age I

Now press `d`, `o` and Esc.
- Right: nothing is changed. All six Gold faces are on paper, and README.md and NOTES.md both say that choosing faces only changes no card (see also rule 5).
- Seen: `* 1 changed`, with a `*` on g2, also after a restart. Printing the changed cards makes three more Gold faces.

**2. A card that was last printed without its back isn't changed when backs are chosen again, if a row like it has a quantity of 0.** Start a new game with this list, and print all cards.

    title,quantity,notes
    Gold,1,base
    Gold,0,expansion

Choose faces only, raise the first quantity to 2, and print with `m`, which gives two faces. Then choose faces and backs.
- Right: the first Gold is changed, and printing the changed cards gives two copies with backs. NOTES.md says that “a card that was last printed without its back is changed”, and README.md agrees. Without the second row, that's what happens.
- Seen: `* 0 changed`, with a `+` on both rows. Printing the changed cards makes no PDF, though only one Gold with a back was ever printed. If you leave the quantity at 1 and print all cards with faces only, Gold has no mark at all afterward.

### For the owner to decide
I saw each of these, and don't count them as bugs. The first four are gaps that README.md or NOTES.md names.
- **Text in a column with no name is lost unlisted.** With the heading `title,quantity,rules,` and the hand-typed row `A,1,Draw two, then discard one`, the card prints “Draw two” and the screen says “all fit”. Should text in such a column bring a warning?
- **A comma in a number changes a cost unlisted.** In a symbol row, `1,5 coin` prints a 1 and five coins. Someone who writes decimals with a comma wouldn't expect that.
- **Printing the changed cards can leave a deck short if rows share a name.** Print four Goblins of power 1 and two of power 2, and raise them to 2 and 3. `c` prints only the two of power 3. The first row gets just a `+`, though its power changed and two of its copies are missing.
- **A `printed.json` from before faces only can cost a reprint of most of the deck.** With the printed sample, choose faces only and edit the back's text. Nothing is changed, but after a restart 10 of the 12 cards are. Also, a face that was edited before the game was opened stays changed with faces only when the edit is taken back, though with backs it's unchanged. I made that file by removing `faces` from a new one.
- **A `template.json` that's replaced while the game is open is saved over without a word,** at the next change to the design. That could happen with a synced folder or a checkout, while the screen does follow `cards.csv`. One that's deleted isn't saved again on quitting, unless the design has changed since.
- **A save follows a link within the folder.** If `printed.json` is a link to a `sheets-001.pdf` that doesn't exist yet, the first printing's note replaces its PDF. That's against rule 7, but I can't see a user making such a link.
- **The print dialog cuts its `m` line short,** as in “120 copies on 14 sh…”.
