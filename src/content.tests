fn text_of(cell: Str) -> Text { spell(from_text(cell, :regular).letters) }
fn row_of(cell: Str) -> Text { spell(from_symbols(cell, :regular).letters) }

test "a name in braces is a symbol, and other braces are text" {
  expect text_of("Pay 2\{Coin}: \{ tap }.") == "Pay 2◉: ↻."
  expect text_of("a} \{b \{\{star}") == "a} \{b \{★"
  expect from_text("\{heart}", :bold).letters[0].color == :red
}

test "spaces run together, and line breaks are counted" {
  gaps = from_text(" ab  \tc\u{a0}d \r\n e\n\nf\n", :regular).letters.map(letter => letter.gap)
  expect gaps == [:joined, :joined, :space, :no_break_space, :line_breaks(1), :line_breaks(2)]
}

test "an accent prints the same however it was typed" {
  expect from_text("e\u{301}p\u{ad}e\u{301}e", :regular) == from_text("épée", :regular)
}

test "what can't be printed is reported, and leaves a trace on the card" {
  content = from_text("\{cion} 火火 \u{5d0} q\u{301}\u{7}", :regular)
  expect content.unknown == ["\{cion}", "U+706B", "U+05D0", "U+0301", "U+0007"]
  expect spell(content.letters) == "\{cion} �� � q��"
}

test "a number in a row repeats the symbol after it, or else is printed" {
  expect row_of("2 sword, Shield") == "⚔ ⚔ ☗"
  expect row_of("\{star}\{moon} + ♞ 12") == "★ ☾ + ♞ 12"
  expect row_of("0 coin 100 coin +2 coin") == "0 ◉ 100 ◉ +2 ◉"
  expect from_symbols("99 coin", :regular).letters.size == 99
}

test "a number with a fraction prints as it is, and isn't reported" {
  expect row_of("2.5 coin") == "2.5 ◉" and from_symbols("2.5 coin", :regular).unknown.is_empty()
}

type Digit = Int where 0 <= it <= 9

test "any number prints as it is in a row, and isn't reported" (
  first: Digit,
  more: List<Digit>,
  fraction: List<Digit>,
) {
  digits = [first] + more
  number = each("", "+", "-")
    + digits.map(digit => "{digit}").join("")
    + if fraction.is_empty() { "" } else { ".{fraction.map(digit => "{digit}").join("")}" }

  expect row_of(number) == number and from_symbols(number, :regular).unknown.is_empty()
}

test "a word that only seems to be a number is reported" {
  word = each("inf", "nan", "1e5", "2coin", "..", "1.2.3")
  expect from_symbols(word, :regular).unknown == [word]
}

test "a row reports a name that isn't a symbol" {
  expect from_symbols("2 swrod", :regular).unknown == ["swrod"] and row_of("2 swrod") == "2 swrod"
}

test "every symbol has ink" {
  expect from_symbols(each(Symbol.all).name, :bold).letters[0].glyph.has_ink()
}

test "no visible character goes missing unreported" (cell: Text, weight: Weight) {
  plain = cell.replace("\{", "(")
  content = from_text(plain, weight)
  visible = unicode.nfc(plain)
    .char_list()
    .filter(char => not char.is_space() and not unicode.is_default_ignorable(char))
  expect content.letters.size == visible.size
  if content.unknown.is_empty() { expect content.letters.map(letter => letter.char) == visible }
}
