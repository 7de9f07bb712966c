// Type that shrinks, and the keys that set its smallest size.
import /src/layout
import /src/view {
  Run, admiral, after, sample, shift_tab, start, to_rules, units, with_narrow_title,
  with_rules_height,
}

// Returns the size in points at which a frame prints on each card where that isn't its full size.
fn Run.shrunk_in(self, frame: Size) -> List<Text> {
  @editor.app.deck.cards.filter_map(card => {
    part = layout.lay_out(@design(), card).face[frame]
    if part.setting.size == part.frame.style.full_size() { return none }
    "{card.name} {F64(part.setting.size) / 2.0}"
  })
}

// Returns the title's full size, and its smallest if it can shrink.
fn Run.title_sizes(self) -> (Int, Int?) {
  style = @design().frames[0].style
  (style.points, style.smallest)
}

test "the smallest size stops at its limits, and only < makes a frame shrink" {
  var run = after(">")
  expect run.design() == start().design()
  run.press("-+")
  expect run.title_sizes() == (13, none)
  run.press("<".repeat(12))
  expect run.title_sizes() == (13, 4)
  run.press(">".repeat(8))
  expect run.title_sizes() == (13, 12)
  run.press("--++")
  expect run.title_sizes() == (13, none)
}

test "a frame keeps its smallest size until that meets the full size" {
  expect after("<<<+").title_sizes() == (14, 10) and after("<<<--").title_sizes() == (11, 10)
  expect after("<<<---").title_sizes() == (10, none) and after("<>+").title_sizes() == (14, none)
}

test "a smallest size can be undone and redone, and a key at its limit isn't a change" {
  expect after("<<u").title_sizes() == (13, 12) and after("<<uuU").title_sizes() == (13, 12)
  expect after("<-u").title_sizes() == (13, 12) and after("j>u").design() == start().design()
  expect after("{"<".repeat(12)}u").title_sizes() == (13, 5)
}

test "a long title shrinks until it's whole, and no other card changes" {
  var run = start()
  run.note_all_printed()
  run.press("<<")
  expect run.shrunk_in(0) == ["{admiral} 11"] and run.shown_problems() == "title loses “Fleet”"
  run.press("<")
  expect run.shown_name() == admiral and run.shrunk_in(0) == ["{admiral} 10"]
  expect run.row_of("Admiral").contains("↓ * ×1   96%") and run.lists_only(["Mutiny"])
  expect run.screen.contains("* 1 changed")
}

test "a card that has shrunk isn't changed by other sizes that leave it as it was" {
  var run = after("<<<")
  run.note_all_printed()
  run.press("<<<<")
  expect run.title_sizes() == (13, 6) and run.screen.contains("* 0 changed")
  run.press("+")
  expect run.title_sizes() == (14, 6) and run.screen.contains("* 11 changed")
  expect run.shrunk_in(0) == ["{admiral} 10"] and not run.row_of("Admiral").contains("*")
  run.press("u")
  expect run.screen.contains("* 0 changed")
  run.save_list(sample.replace(admiral, "Admiral"))
  run.press("nnnnnn")
  expect run.shown_name() == "Admiral" and run.screen.contains("13 pt (smallest 6, here 13)")
  expect run.shrunk_in(0) == [] and not run.row_of("Admiral").contains("↓")
}

test "rules shrink and grow back as their frame is resized, on just the card that needs it" {
  var run = after("{to_rules}<")
  expect run.shrunk_in(4) == ["Mutiny 8"] and run.lists_only([admiral, "Mutiny"])
  expect run.shown_problems() == "rules loses “draw that many cards, and you lose 2 ♥.”"
  run.press("<")
  expect run.shrunk_in(4) == ["Mutiny 7.5"] and run.lists_only([admiral])
  run.press("JJJ")
  expect run.screen.contains("55×30 mm") and run.shrunk_in(4) == ["Mutiny 8"]
  run.press("KKKKKK")
  expect run.shrunk_in(4) == ["Mutiny 7"] and run.lists_only([admiral])
  run.press("KK")
  expect run.screen.contains("55×22 mm") and run.shrunk_in(4) == ["Mutiny 7"]
  expect run.lists_only([admiral, "Mutiny"])
}

test "a row of symbols shrinks as text does" {
  var run = after("\t<<<<")
  run.save_list(sample.replace("Kraken,1,Unit,5 coin", "Kraken,1,Unit,8 coin"))
  expect run.shrunk_in(1) == ["Kraken 11.5"] and run.lists_only([admiral, "Mutiny"])
  run.save_list(sample.replace("Kraken,1,Unit,5 coin", "Kraken,1,Unit,10 coin"))
  expect run.shrunk_in(1) == ["Kraken 10"] and run.lists_only([admiral, "Kraken", "Mutiny"])
  run.press("p")
  expect run.screen.contains("✗ Kraken: cost loses “◉”")
}

test "rules shrink away from another frame's outline, but not for their own" {
  var run = with_rules_height(39)
  run.save_list(sample.replace("skull sword,,", "skull sword,1,"))
  expect run.lists_only([admiral, "Mutiny"])
  run.press("<<")
  expect run.shrunk_in(4) == ["Mutiny 8.5"] and run.lists_only([admiral])
  run.save_list(sample)
  expect run.shrunk_in(4) == []
  run.press("KKK")
  expect run.screen.contains("55×36 mm") and run.lists_only(units) and run.shrunk_in(4) == []
  expect run.shown_problems() == "the outline of rules runs through power"
}

test "a title gives way to the type in its corner, even if that could shrink too" {
  var run = after("\t\t{"k".repeat(8)}")
  expect run.screen.contains("type: text, 20×7 mm at 39,4")
  run.press("{shift_tab}{shift_tab}<<<")
  expect run.shrunk_in(0) == ["{admiral} 10"] and run.lists_only([admiral, "Mutiny"])
  expect run.shown_problems().contains("title runs into type")
  run.press("<<<<")
  expect run.shrunk_in(0) == ["{admiral} 9"] and run.lists_only(["Mutiny"])
  run.press("\t\t<<<")
  expect run.shrunk_in(0) == ["{admiral} 9"] and run.shrunk_in(2) == []
  expect run.design().frames[2].style.smallest == 6 and run.lists_only(["Mutiny"])
}

test "the card with the smallest type is shown, though another is fuller" {
  var run = with_narrow_title()
  expect run.screen.contains("30×7 mm") and run.shown_name() == admiral
  expect run.shrunk_in(0) == ["Harbor Guard 12", "{admiral} 8.5", "Ship's Surgeon 11"]
  expect run.row_of("Admiral").contains("87%") and run.row_of("title ").contains("99%")
  run.press("{to_rules}<<")
  expect run.screen.contains("all fit") and run.shown_name() == "Mutiny"
  run.press("w")
  expect run.shown_name() == admiral
  run.press("nnnn")
  expect run.row_of("Ship's Surgeon").contains("99%")
}

test "the selected frame's line gives its full size, its smallest and its size on the card shown" {
  var run = after("<<<")
  expect run.screen.contains("55×7 mm at 4,4, 13 pt (smallest 10, here 10), on every card")
  run.press("n")
  expect run.screen.contains("13 pt (smallest 10, here 13)")
  run.press("{to_rules}<<")
  expect run.screen.contains("9 pt (smallest 7, here 7.5)")
  run.press(">>")
  expect run.screen.contains("at 4,45, 9 pt, on every card")
}

test "the selected frame's line wraps if it has to, and gives no size for a card that hides it" {
  var run = after("{shift_tab}<N")
  expect run.shown_name() == "Mutiny" and run.screen.contains("14 pt (smallest 13, hidden here)")
  expect run.screen.words().list().join(" ").contains("if power is filled in ? help")
  run.save_list("power\n")
  expect run.screen.contains("14 pt (smallest 13), if power is filled in")
}

test "the lists say where type has shrunk, beside their other marks" {
  var run = with_narrow_title()
  expect run.row_of("title ").contains("↓ 3") and not run.row_of("rules ").contains("↓")
  expect run.row_of("Admiral").contains("↓ * ×1") and not run.row_of("Mutiny").contains("↓")
  run.press("{to_rules}<")
  expect run.row_of("rules ").contains("✗ cuts 1 ↓ 1") and run.row_of("✗ Mutiny").contains("↓ * ×2")
}

test "a frame's name and both of its counts can be read for 2,000 cards" {
  var run = start("symbols\n{"99 coin\n".repeat(2000)}")
  run.press("<")
  expect run.row_of("symbols").contains("✗ cuts 2000 ↓ 2000")
}

test "the sketch breaks its lines at the size that prints" {
  expect start().screen.contains("Admiral of the…")
  expect after("<<<").screen.contains("┣Admiral of the Drowned Fleet ")
  var run = with_narrow_title()
  run.session.resize((100, 40))
  run.press("")
  expect run.screen.contains("Admiral of the ━") and run.screen.contains("Drowned Fleet ━")
}
