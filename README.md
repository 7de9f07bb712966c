# cardfit

Design one card face in the terminal, and see at once which cards in your deck don't fit it. Then print sheets with matching backs, for the whole deck or only for the cards that changed.

    stet build
    tmp/main --sample tides    # starts the folder tides with a sample card list
    tmp/main tides             # carries on with it

Two of the sample's cards don't fit. Press Tab four times to select the rules, and hold Shift with the arrows to resize them: the card that fits worst is shown as you go. Press `p` to print, and `?` for all the keys and symbols. The terminal should be at least 80 by 24, and a larger one shows the card better.

| Keys | |
|-|-|
| Tab | select the next frame |
| arrows or `hjkl` | move it by 1 mm. With Shift, resize it |
| `t` `s` `x` | add a text box, add a symbol row, remove the frame |
| `c` `i` | tie it to another column, show it only on some cards |
| `+` `-` `b` `a` `v` `o` | type size, bold, alignment across and down, outline |
| `n` `N` `w` `f` | next, previous and worst card, flip the card over |
| `d` | card size, text on the back, paper, and which edge the printer flips |
| `u` `U` `p` `q` | undo, redo, print, quit |

## Your card list
Save it from your spreadsheet as `cards.csv` (UTF-8) in a folder for the game. The screen follows the file each time that you save it.

    title,quantity,cost,rules,back
    Smuggler,3,2 coin,{tap}: Gain 2 {coin}.,
    Squall,2,,Each ship takes 1 {bolt}.,Event

Any column can fill a frame. `quantity` says how many copies to print, and `back` gives a card its own back. Write symbols as `2 coin, sword` for a symbol row, and as `{coin}` in text.

In the list of cards, `✗` marks one that doesn't fit, `*` one that looks different from its last printing, and `+` one that needs more copies than were printed. The percentage is how full its fullest frame is.

The design saves itself in `template.json`. Each printing makes a new PDF, from `sheets-001.pdf` on, and is noted in `printed.json`. Print the PDF on both sides, at actual size.

## How far it's checked
These are proved:
- **Text.** Unless a card is listed, every letter of its back and of each frame that it shows is placed inside its frame, and no frame hangs off the card. The list is never out of date with the design. Reading cells into letters, deciding which frames a card shows and measuring a letter's ink are only tested.
- **The worst card.** After a resize, no card fills that frame more than the one that's shown. The measure of fullness is only tested.
- **Quantities and backs.** Each card in a printing gets exactly its quantity of places on the sheets, and the others get none. Places are full size, within the margins and apart, and each has its own back exactly behind it, the right way up.
- **Changes.** A card isn't changed if it was in the last printed deck with the same name and look, and is changed if no card there had its look. Cards are noted as printed only after their PDF is saved. What goes into a look, what's noted, and the `+` mark are only tested.

The rest is tested, including the screen, the files and the writing of the PDF. A script reads printed PDFs back, and checks their text, quantities and backs against the card list. They haven't been tried in a PDF viewer or on a printer.

Cards are set in DejaVu Sans Condensed, whose license is in `fonts/`.
