# Notes

## Open questions
- **Is a card whose quantity went up a changed card?** The spec says that only appearance counts, so it isn't. That would leave the designer short of copies without her knowing, so such a card is marked, and the print dialog offers to add it, in its full quantity.
- **Does "fits worst" mean in the frame that's being resized, or anywhere on the card?** Resizing shows the card that fits that frame worst, since that's the one that says when to stop. The list beside it always has every card that fails anywhere.
- **May a card that doesn't fit be printed?** Yes, since a playtest can't always wait. The print dialog lists it first.

## Rules that must always hold
1. My text is never cut off without that card being listed.
2. When I resize a frame, no card fits it worse than the one that I'm shown.
3. Each card prints in exactly the quantity that I stated.
4. When I flip a sheet, each card has its own back exactly behind it.
5. A card counts as changed only when it would look different in print.
6. A card that changed stays changed until its sheets have been saved.
7. My card list and my earlier sheets are never overwritten.
