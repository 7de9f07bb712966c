// Draws one side of a card in the terminal. A terminal's letters are all one size, so this is only
// a sketch, but its lines break where the printed ones do.
import unicode
import extra/tui { Run, Style }
import ./content
import ./layout { Part }
import ./template { Area, CardSize }
import ./typeset { Mark }

// A box on the screen, from its first column and row.
data Cells { column: Int, row: Int, width: Int, height: Int }

// The left and right ends of a box's first row, middle rows, last row and only row, and its edge.
table Border | first: (Str, Str) | middle: (Str, Str) | last: (Str, Str) | only: (Str, Str)
    | edge: Str {
  card     | ("╭", "╮") | ("│", "│") | ("╰", "╯") | ("(", ")") | "─"
  guide    | ("┌", "┐") | ("┊", "┊") | ("└", "┘") | ("[", "]") | " "
  outline  | ("┌", "┐") | ("│", "│") | ("└", "┘") | ("[", "]") | "─"
  selected | ("┏", "┓") | ("┃", "┃") | ("┗", "┛") | ("┣", "┫") | "━"
}

table ink_color(color: content.Color) -> tui.Color {
  :black  => :usual
  :red    => :red
  :gold   => :yellow
  :green  => :green
  :blue   => :blue
  :purple => :magenta
}

pub fn draw(edit canvas: tui.Frame, size: CardSize, parts: [Part], selected: Size?) {
  card = card_box(size, canvas.columns, canvas.rows)
  draw_border(edit canvas, card, :card, Style {})
  for at, part in parts {
    if part.is_shown and at != selected {
      border = if part.frame.is_outlined { Border.outline } else { Border.guide }
      style = if part.is_whole() { Style { dim: border is :guide } } else { Style { color: :red } }
      draw_border(edit canvas, frame_box(part.frame.area, size, card), border, style)
    }
  }

  if selected is some(at) and parts.get(at) is some(part) {
    style = Style { color: if part.is_whole() { :cyan } else { :red }, dim: not part.is_shown }
    draw_border(edit canvas, frame_box(part.frame.area, size, card), :selected, style)
  }

  // Text goes on top, so that no frame's border hides it.
  for part in parts {
    draw_text(edit canvas, part, frame_box(part.frame.area, size, card))
  }
}

// The caption may be wider than a small card.
pub fn draw_blank(edit canvas: tui.Frame, size: CardSize, caption: Str) {
  draw(edit canvas, size, [], selected: none)
  column = max(canvas.columns - unicode.display_width(caption), 0) / 2
  canvas.put(column, canvas.rows / 2, caption, Style {})
}

// A cell is about twice as tall as it's wide. On a small screen the card is drawn wider than that
// makes it, towards 1.3 mm a column, so that a line of small type has room.
fn card_box(size: CardSize, columns: Int, rows: Int) -> Cells {
  height = min(rows, max(columns * size.height / (2 * size.width), size.height / 3))
  width = min(columns, max(2 * height * size.width / size.height, size.width * 10 / 13))
  Cells { column: (columns - width) / 2, row: (rows - height) / 2, width, height }
}

fn frame_box(area: Area, size: CardSize, card: Cells) -> Cells {
  (column, width) = cells_for(area.x, area.width, size.width, card.width - 2, 3)
  (row, height) = cells_for(area.y, area.height, size.height, card.height - 2, 1)
  Cells { column: card.column + 1 + column, row: card.row + 1 + row, width, height }
}

// Scales a stretch of the card to its first cell and its number of cells, which is at least
// `least`.
fn cells_for(start: Int, length: Int, whole: Int, cells: Int, least: Int) -> (Int, Int) {
  first = (start * cells + whole / 2) / whole
  count = max(((start + length) * cells + whole / 2) / whole - first, least)
  (min(first, cells - count), count)
}

fn draw_border(edit canvas: tui.Frame, box: Cells, border: Border, style: Style) {
  for row in 0..box.height {
    (left, right) = match (row == 0, row == box.height - 1) {
      (true, true) => border.only
      (true, false) => border.first
      (false, true) => border.last
      (false, false) => border.middle
    }

    canvas.put(box.column, box.row + row, left, style)
    canvas.put(box.column + box.width - 1, box.row + row, right, style)
    if box.height > 1 and (row == 0 or row == box.height - 1) and border is not :guide {
      canvas.put(box.column + 1, box.row + row, border.edge.repeat(max(box.width - 2, 0)), style)
    }
  }
}

fn draw_text(edit canvas: tui.Frame, part: Part, box: Cells) {
  marks = part.setting.marks
  line_count = (marks.last()?.line else return) + 1

  // The text keeps off the first and last rows, where the border is, until it needs them.
  spare_rows = max(box.height - line_count, 0)
  first_row = match part.frame.style.anchor {
    :top => if spare_rows >= 2 { 1 } else { 0 }
    :middle => spare_rows / 2
    :bottom => if spare_rows >= 2 { spare_rows - 1 } else { spare_rows }
  }

  shown = marks[..marks.partition_point(mark => mark.line < box.height)]
  for line in shown.chunks_by(mark => mark.line) {
    has_more = line[0].line == shown.last()?.line and shown.size < marks.size
    runs = line_runs(line, box.width - 2, has_more)
    width = runs.sum(run => unicode.display_width(run.text))
    spare_columns = box.width - 2 - width
    indent = match part.frame.style.align {
      :left => 0
      :center => spare_columns / 2
      :right => spare_columns
    }

    // A space on each side sets the text off from the border, which may be on the same row.
    row = box.row + first_row + line[0].line
    margin_start = max(indent - 1, 0)
    margin_end = min(indent + width + 1, box.width - 2)
    canvas.put(box.column + 1 + margin_start, row, " ".repeat(margin_end - margin_start), Style {})
    canvas.put_row(box.column + 1 + indent, row, runs)
  }
}

// Letters that won't print are struck out. An ellipsis only means that the screen has no more room.
fn line_runs(line: [Mark], columns: Int, has_more: Bool) -> List<Run> {
  var runs = List<Run>()
  for at, mark in line {
    style = Style {
      color: if mark.is_cut { :red } else { ink_color(mark.letter.color) },
      bold: mark.letter.glyph.weight is :bold,
      strike: mark.is_cut,
    }

    if at > 0 and mark.letter.gap is not :joined { runs.push(Run { text: " " }) }
    runs.push(Run { text: "{mark.letter.char}", style })
  }

  var width = runs.sum(run => unicode.display_width(run.text))
  if width <= columns and not has_more { return runs }
  while width >= columns and runs.pop() is some(run) { width -= unicode.display_width(run.text) }
  runs + [Run { text: "…", style: Style { dim: true } }]
}
