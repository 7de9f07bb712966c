// Turns a cell of the card list into the letters and symbols that are to be printed.
import unicode
import ./font { Glyph, Weight }

pub table Color | rgb: (u8, u8, u8) {
  black         | (0, 0, 0)
  red           | (200, 30, 40)
  gold          | (200, 140, 0)
  green         | (30, 130, 60)
  blue          | (30, 100, 200)
  purple        | (130, 60, 170)
}

pub table Symbol | char: Char | color: Color {
  coin           | '◉'        | :gold
  sun            | '☀'        | :gold
  star           | '★'        | :gold
  bolt           | '⚡'       | :gold
  crown          | '♛'        | :gold
  heart          | '♥'        | :red
  diamond        | '♦'        | :red
  flag           | '⚑'        | :red
  plus           | '✚'        | :red
  leaf           | '☘'        | :green
  flower         | '❀'        | :green
  snow           | '❄'        | :blue
  water          | '≈'        | :blue
  gem            | '◆'        | :blue
  moon           | '☾'        | :purple
  potion         | '⚗'        | :purple
  sword          | '⚔'        | :black
  shield         | '☗'        | :black
  skull          | '☠'        | :black
  gear           | '⚙'        | :black
  hammer         | '⚒'        | :black
  tower          | '♜'        | :black
  die            | '⚄'        | :black
  spade          | '♠'        | :black
  club           | '♣'        | :black
  arrow          | '→'        | :black
  tap            | '↻'        | :black
}

// What comes between a letter and the one before it.
pub type Gap = joined | no_break_space | space | line_breaks(Size)

// A letter always has ink. A symbol is a letter too.
pub data Letter { char: Char, glyph: Glyph, color: Color, gap: Gap }

// `unknown` has the characters and the names of symbols that can't be printed as they were meant.
pub data Content { letters: List<Letter> = [], unknown: List<Text> = [] }

// A larger number before a symbol prints as a number.
const max_repeats = 99

type Builder { weight: Weight, content: Content = Content {}, gap: Gap = :joined }

// Reads prose, in which a name in braces stands for a symbol, as in "Gain 2 {coin}".
pub fn from_text(cell: Str, weight: Weight) -> Content {
  var builder = Builder { weight }
  text = unicode.nfc(cell).replace("\r\n", "\n")
  for index, part in text.split('{') {
    (name, rest) = part.cut('}')
    if index > 0 and rest is some(after) {
      if not builder.add_symbol(name) { builder.add_unknown("\{{name}}") }
      builder.add_text(after)
    } else {
      if index > 0 { builder.add_text("\{") }
      builder.add_text(part)
    }
  }

  builder.content
}

// Reads a row of symbols, as in "2 sword, shield". A number before a symbol repeats it, and any
// other number or single character stands for itself.
pub fn from_symbols(cell: Str, weight: Weight) -> Content {
  var builder = Builder { weight }, repeats = 1
  text = unicode.nfc(cell)
  words = unicode
    .split_where(text, char => char.is_space() or char is ',' | '{' | '}')
    .filter(word => not word.is_empty())
  for at, word in words {
    is_before_symbol = words.get(at + 1) is some(next) and find_symbol(next) is not none
    if is_before_symbol and word.parse_digits(10) is some(count) and 1 <= count <= max_repeats {
      repeats = Int(count)
      continue
    }

    for _ in 0..repeats { builder.add_word_of_row(word) }
    repeats = 1
  }

  builder.content
}

fn find_symbol(name: Str) -> Symbol? { Symbol.from_name(name.trim().lower_ascii()) }

fn Builder.add_word_of_row(edit self, word: Str) {
  @gap = :space
  if @add_symbol(word) { return }
  is_literal = unicode.grapheme_count(word) == 1 or is_number(word)
  if is_literal { @add_text(word) } else { @add_unknown(word) }
}

// to_float alone would also accept words such as inf and 1e5.
fn is_number(word: Str) -> Bool {
  word.to_float() is not none and not word.bytes.any(byte => byte.is_letter())
}

// Returns false if no symbol has that name.
fn Builder.add_symbol(edit self, name: Str) -> Bool {
  symbol = find_symbol(name) else return false
  glyph = Weight.regular.glyph(symbol.char) else panic("the font has every symbol")
  @push(symbol.char, glyph, symbol.color)
  true
}

fn Builder.add_unknown(edit self, text: Str) {
  @content.unknown.push_unique(text)
  @add_text(text)
}

fn Builder.add_text(edit self, text: Str) {
  for char in text.chars {
    if char is '\n' | '\r' | '\u{b}' | '\u{2028}' | '\u{2029}' {
      @gap = :line_breaks(if @gap is :line_breaks(count) { count + 1 } else { 1 })
    } else if char is '\u{a0}' | '\u{202f}' {
      if @gap is :joined { @gap = :no_break_space }
    } else if char.is_space() {
      if @gap is not :line_breaks(_) { @gap = :space }
    } else if not unicode.is_default_ignorable(char) {
      @add_char(char)
    }
  }
}

fn Builder.add_char(edit self, char: Char) {
  if can_stand_alone(char) and @weight.glyph(char) is some(glyph) and glyph.has_ink() {
    return @push(char, glyph, :black)
  }

  @content.unknown.push_unique("U+{Int(char).hex(4).upper_ascii()}")
  stand_in = @weight.glyph('\u{fffd}') else panic("the font has a replacement character")
  @push('\u{fffd}', stand_in, :black)
}

// Letters are set one by one from left to right, which would garble a separate accent or a script
// that runs the other way, even though the font has them.
fn can_stand_alone(char: Char) -> Bool {
  if Int(char) < 0x300 { return true }
  unicode.category(char) is not (:nonspacing_mark | :spacing_mark | :enclosing_mark)
    and unicode.script(char) is not (:arabic | :hebrew | :nko)
}

fn Builder.push(edit self, char: Char, glyph: Glyph, color: Color) {
  gap = if @content.letters.is_empty() { Gap.joined } else { @gap }
  @content.letters.push(Letter { char, glyph, color, gap })
  @gap = :joined
}

// Returns the letters as text on one line.
pub fn spell(letters: [Letter]) -> Text {
  var text = ""
  for letter in letters {
    if letter.gap is not :joined and not text.is_empty() { text.push(' ') }
    text.push_char(letter.char)
  }

  text
}
