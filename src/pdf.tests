// test/printing.py reads whole files back, with a reader of its own.
import ./deck { Deck }
import ./layout
import ./starter

fn print_one(flip: Flip, sides: Sides = :faces_and_backs) -> List<u8> {
  deck = Deck.parse("title\nAj\n")
  artwork = Artwork.of(layout.lay_out(starter.design_for(deck.columns), deck.cards[0]))
  setup = Setup { card: CardSize {}, paper: :a4, flip }
  write(Job {
    setup,
    sides,
    sheets: sheets.impose([2], setup),
    artworks: Map.of_pairs([(0, artwork)]),
  })
}

test "a sheet is two A4 pages, with a placement for each side of each copy" {
  text = print_one(:long_edge).utf8_lossy()
  expect text.count("/MediaBox [0 0 595.276 841.890]") == 2 and text.count(" Do Q") == 4
  expect text.count("/Subtype /Form") == 2 and text.contains("/Duplex /DuplexFlipLongEdge")
  expect text.contains("Tm <0024> Tj") and text.contains("Tm <004d> Tj")
}

test "backs are turned for a flip about the short edge" {
  expect print_one(:short_edge).utf8_lossy().count("q -1 0 0 -1 ") == 2
}

test "with faces only a sheet is one page, for one side of the paper" {
  text = print_one(each(Flip.all), :faces_only).utf8_lossy()
  expect text.count("/MediaBox") == 1 and text.count("q 1 0 0 1 ") == 2 and text.count(" Do Q") == 2
  expect text.count("/Subtype /Form") == 1 and text.contains("/Duplex /Simplex")
}

test "the cross-reference table points at each object" {
  file = print_one(:long_edge)
  tail = file[file.find_bytes("\nxref\n") else panic("there's a table")..].utf8_lossy()
  entries = tail.lines().filter(line => line.ends_with(" 00000 n "))
  expect entries.size == 16
  for at, entry in entries {
    expect entry[..10].to_int() is some(offset) and file[offset..].starts_with("{at + 1} 0 obj\n")
  }
}
