// The design: the card's size, the frames on its face, and how it's to be printed. Lengths on a
// card are whole millimeters.
import json { Json }
import ./condition { Condition }
import ./geometry { Rect, micrometers_per_mm }
import ./paper { Flip, Paper, Sides }
import ./style { Style }

// The largest card is the largest that fits inside the margins of both A4 and Letter paper.
pub type CardWidth = Int where 20 <= it <= 196
pub type CardHeight = Int where 20 <= it <= 265
pub data CardSize { width: CardWidth = 63, height: CardHeight = 88 }

const min_frame_length = 3

pub type Position = Int where 0 <= it <= 265
pub type Length = Int where min_frame_length <= it <= 265
pub data Area { x: Position, y: Position, width: Length, height: Length }

pub type Kind = text | symbols

pub data Frame {
  column: Text,
  kind: Kind = :text,
  area: Area,
  style: Style = Style {},
  is_outlined: Bool = false,
  condition: Condition = :always,
}

pub type Template {
  pub readonly card: CardSize = CardSize {},
  pub readonly frames: List<Frame> = [],
  pub back_text: Text = "Playtest",  // for cards that have no back of their own
  pub paper: Paper = :a4,
  pub flip: Flip = :long_edge,
  pub sides: Sides = :faces_and_backs,
}
  // No frame hangs over the edge of the card, where its text would be cut away with the paper.
  claim every frame in @frames { frame.area.is_on(@card) }

pub Template is Json { is_saved = true }

pub fn Template.new() -> Template { Template {} }

pub fn Template.with_sides(self, sides: Sides) -> Template { Template { ..self, sides } }

// Reads a size such as 63x88.
pub fn CardSize.parse(text: Str) -> CardSize? {
  spelled = text.lower_ascii().replace("×", "x")
  (width, height) = spelled.cut('x')
  CardSize {
    width: try CardWidth.of(try width.trim().to_int()),
    height: try CardHeight.of(try (try height).trim().to_int()),
  }
}

pub fn Area.is_on(self, card: CardSize) -> Bool {
  @x + @width <= card.width and @y + @height <= card.height
}

pub fn Area.rect(self) -> Rect {
  Rect {
    left: @x * micrometers_per_mm,
    top: @y * micrometers_per_mm,
    right: (@x + @width) * micrometers_per_mm,
    bottom: (@y + @height) * micrometers_per_mm,
  }
}

// Returns the area on the card that's nearest to this one.
pub fn CardSize.nearest_area(self, x: Int, y: Int, width: Int, height: Int) -> Area {
  claim result.is_on(self)

  fitted_width = width.clamp(min_frame_length, @width)
  fitted_height = height.clamp(min_frame_length, @height)
  Area {
    x: x.clamp(0, @width - fitted_width),
    y: y.clamp(0, @height - fitted_height),
    width: fitted_width,
    height: fitted_height,
  }
}

// A frame that would leave the card stops at its edge.
fn Frame.kept_on(self, card: CardSize) -> Frame {
  Frame { ..self, area: card.nearest_area(@area.x, @area.y, @area.width, @area.height) }
}

pub fn Template.add(edit self, frame: Frame) { @frames.push(frame.kept_on(@card)) }

// Adds a frame in the highest strip of the card that's free, or else in the middle.
pub fn Template.add_new(edit self, column: Str, kind: Kind) {
  (margin, height) = (4, 6)
  width = @card.width - 2 * margin
  var area = @card.nearest_area(margin, (@card.height - height) / 2, width, height)
  for y in reverse margin..@card.height - margin - height {
    strip = @card.nearest_area(margin, y, width, height)
    if not @frames.any(frame => frame.area.rect().overlaps(strip.rect())) { area = strip }
  }

  @add(Frame { column, kind, area, style: Style { points: if kind is :text { 9 } else { 14 } } })
}

pub fn Template.remove(edit self, at: Size) { _ = @frames.remove(at) }

pub fn Template.change(edit self, at: Size, change: fn(edit Frame)) {
  var frame = copy @frames[at]
  change(edit frame)
  @frames[at] = frame.kept_on(@card)
}

pub fn Template.move(edit self, at: Size, right: Int, down: Int) {
  area = @frames[at].area
  @frames[at].area = @card.nearest_area(area.x + right, area.y + down, area.width, area.height)
}

// The top left corner stays where it is.
pub fn Template.resize(edit self, at: Size, wider: Int, taller: Int) {
  area = @frames[at].area
  width = min(area.width + wider, @card.width - area.x)
  height = min(area.height + taller, @card.height - area.y)
  @frames[at].area = @card.nearest_area(area.x, area.y, width, height)
}

// The frames are stretched with the card, but their type keeps its size.
pub fn Template.resize_card(edit self, size: CardSize) {
  @frames = @frames.map(frame => Frame { ..frame, area: frame.area.stretched(@card, size) })
  @card = size
}

// Scaling the edges, and not the lengths, keeps frames that touched from overlapping.
fn Area.stretched(self, from: CardSize, to: CardSize) -> Area {
  claim result.is_on(to)

  (left, right) = (rescale(@x, from.width, to.width), rescale(@x + @width, from.width, to.width))
  (top, bottom) =
    (rescale(@y, from.height, to.height), rescale(@y + @height, from.height, to.height))
  to.nearest_area(left, top, right - left, bottom - top)
}

fn rescale(length: Int, from: Int, to: Int) -> Int { (length * to + from / 2) / from }
