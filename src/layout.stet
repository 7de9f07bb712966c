// Lays out the sides of one card that print, and finds what's wrong with it.
part shrinking

import ./content { Content, Letter, spell }
import ./deck { Card, max_quantity }
import ./geometry { Rect, micrometers_per_mm }
import ./style { HalfPoints, Style }
import ./template { CardSize, Frame, Template }
import ./typeset { Setting }

const back_column = "back"
const back_margin = 3  // mm

// An outline's line runs just inside its frame's edge.
pub const outline_width = 200  // micrometers

// Keeps text clear of a frame's outline.
const outline_padding = micrometers_per_mm

// One frame on one card. If the frame isn't shown on that card, it has no marks.
pub data Part { frame: Frame, is_shown: Bool, setting: Setting, unknown: List<Text> }

// `face` has a part for each of the template's frames. There's no `back` with faces only.
pub data Layout { size: CardSize, face: List<Part>, back: Part? }

pub spec fn Layout.back_parts(self) -> [Part] {
  if @back is some(back) { [back] } else { [] }
}

pub type Fault =
  | cut(text: Text)
  | unprintable(text: Text)
  | overlap(other_column: Text)
  | strike(outline_column: Text, letters_column: Text)
  | missing_column(Text)
  | no_quantity

pub data Problem { place: Text, fault: Fault }

// All the reasons to list a card, and for each frame, whether any of them is in it.
pub data Findings { problems: List<Problem>, is_failing: List<Bool> }

// Says that all of the content prints, inside its frame.
pub spec fn prints_in_full(part: Part, content: Content) -> Bool {
  content.unknown.is_empty()
    and part.setting.marks.size == content.letters.size
    and every at, mark in part.setting.marks {
      mark.letter == content.letters[at] and not mark.is_cut and is_inside(mark.ink(), part.frame)
    }
}

spec fn is_inside(ink: Rect, frame: Frame) -> Bool {
  ink.left >= 1000 * frame.area.x
    and ink.top >= 1000 * frame.area.y
    and ink.right <= 1000 * (frame.area.x + frame.area.width)
    and ink.bottom <= 1000 * (frame.area.y + frame.area.height)
}

pub spec fn stays_in_frame(part: Part) -> Bool {
  every mark in part.setting.marks { mark.is_cut or is_inside(mark.ink(), part.frame) }
}

// Says that a letter of one part prints on top of a letter of the other.
pub spec fn letters_collide(part: Part, other: Part) -> Bool {
  any ours in part.setting.marks {
    not ours.is_cut and any theirs in other.setting.marks {
      not theirs.is_cut and ours.ink().overlaps(theirs.ink())
    }
  }
}

// Says that the ink is on one of the four lines, 0.2 mm wide, that run just inside the edges.
spec fn is_on_outline(ink: Rect, edges: Rect) -> Bool {
  is_level = edges.top < ink.bottom and ink.top < edges.bottom
  is_in_column = edges.left < ink.right and ink.left < edges.right
  (is_level and edges.left < ink.right and ink.left < edges.left + 200)
    or (is_level and edges.right - 200 < ink.right and ink.left < edges.right)
    or (is_in_column and edges.top < ink.bottom and ink.top < edges.top + 200)
    or (is_in_column and edges.bottom - 200 < ink.bottom and ink.top < edges.bottom)
}

// Says that the outline of one part prints through a letter of the other.
spec fn outline_strikes(part: Part, other: Part) -> Bool {
  part.is_shown and part.frame.is_outlined and any mark in other.setting.marks {
    not mark.is_cut and is_on_outline(mark.ink(), part.frame.area.rect())
  }
}

// Says that no outline prints through a letter, on either side, even one in its own frame.
pub spec fn nothing_is_struck(printed: Layout) -> Bool {
  (printed.back is not some(back) or not outline_strikes(back, back))
    and every part in printed.face {
      every other in printed.face { not outline_strikes(part, other) }
    }
}

spec fn are_clear(part: Part, other: Part) -> Bool {
  not (letters_collide(part, other) or outline_strikes(part, other) or outline_strikes(other, part))
}

// Says that the part has the cell's letters if the card shows the frame, and otherwise has none.
spec fn is_filled_from(part: Part, frame: Frame, cell: Str, card: Card) -> Bool {
  part.frame == frame
    and part.is_shown == frame.condition.holds_for(card)
    and if part.is_shown {
      part.setting.marks.map(mark => mark.letter) == content_of(frame, cell).letters
        and part.unknown == content_of(frame, cell).unknown
    } else {
      part.setting.marks.is_empty()
    }
}

pub fn lay_out(design: Template, card: Card) -> Layout {
  claim result.size == design.card and result.face.size == design.frames.size
  claim every at, frame in design.frames {
    is_filled_from(result.face[at], frame, card.cell(frame.column), card)
  }

  claim (result.back is none) == (design.sides is :faces_only)
  claim if result.back is some(back) {
    is_filled_from(back, back_frame(design.card), back_text(design, card), card)
  }

  claim every part in result.face { stays_in_frame(part) }
  claim every part in result.face { not outline_strikes(part, part) }
  claim if result.back is some(back) { not outline_strikes(back, back) }
  claim every at, part in result.face {
    has_allowed_size(part) and has_best_size(part, result.face, at)
  }

  claim every at in 0..result.face.size { is_no_smaller_than_needed(result.face, at) }
  claim if result.back is some(back) { back.shrinkage() == 0 }
  claim if all_fit(full_size_face(design, card)) { result.face == full_size_face(design, card) }

  var face = full_size_face(design, card)
  shrink_to_fit(edit face)
  back = if design.sides.has_backs() { back_of(design, card) } else { none }
  Layout { size: design.card, face, back }
}

pub fn back_of(design: Template, card: Card) -> Part {
  fill_frame(back_frame(design.card), back_text(design, card), card)
}

fn full_size_face(design: Template, card: Card) -> List<Part> {
  design.frames.map(frame => fill_frame(frame, card.cell(frame.column), card))
}

fn fill_frame(frame: Frame, cell: Str, card: Card) -> Part {
  claim is_filled_from(result, frame, cell, card) and stays_in_frame(result)
  claim not outline_strikes(result, result)
  claim has_allowed_size(result) and result.shrinkage() == 0
  claim if frame.condition.holds_for(card) and result.is_whole() {
    prints_in_full(result, content_of(frame, cell))
  }

  is_shown = frame.condition.holds_for(card)
  shown = if is_shown { content_of(frame, cell) } else { Content {} }
  setting = typeset.set(shown.letters, frame.style.full_size(), frame.style, room_in(frame))
  Part { frame, is_shown, setting, unknown: shown.unknown }
}

fn room_in(frame: Frame) -> Rect {
  frame.area.rect().inset(if frame.is_outlined { outline_padding } else { 0 })
}

pub fn content_of(frame: Frame, cell: Str) -> Content {
  match frame.kind {
    :text => content.from_text(cell, frame.style.weight)
    :symbols => content.from_symbols(cell, frame.style.weight)
  }
}

pub fn back_text(design: Template, card: Card) -> Text {
  if card.cell(back_column).is_empty() { design.back_text } else { card.cell(back_column) }
}

pub fn back_frame(size: CardSize) -> Frame {
  claim result.area.is_on(size) and result.condition is :always

  (width, height) = (size.width - 2 * back_margin, size.height - 2 * back_margin)
  Frame {
    column: back_column,
    area: size.nearest_area(back_margin, back_margin, width, height),
    style: Style {
      points: min(size.width, size.height) / 4,
      weight: :bold,
      align: :center,
      anchor: :middle,
    },
    is_outlined: true,
  }
}

pub fn Part.is_whole(self) -> Bool {
  @unknown.is_empty() and @setting.marks.all(mark => not mark.is_cut)
}

pub fn Part.is_cut(self) -> Bool { @setting.marks.any(mark => mark.is_cut) }

// Returns how many half points smaller than its full size the type is.
pub fn Part.shrinkage(self) -> Int { @frame.style.full_size() - @setting.size }

// `card` is the card of which it's the layout.
pub fn Layout.inspect(self, card: Card) -> Findings {
  proved require every part in @face { stays_in_frame(part) }
  claim result.is_failing.size == @face.size
  claim every at, has_problem in result.is_failing {
    has_problem == not @problems_in_frame(at, card).is_empty()
  }

  claim every at, part in @face { not part.is_cut() or result.is_failing[at] }

  // A card is listed for just these reasons.
  claim result.problems.is_empty()
    == (card.quantity is not none
      and (@back is not some(back) or back.is_whole())
      and not result.is_failing.has(true))
  claim if result.problems.is_empty() {
    every part in @face { part.is_whole() }
  }

  claim if result.problems.is_empty() {
    every at, part in @face {
      every other_at, other in @face { other_at == at or not outline_strikes(part, other) }
    }
  }

  var problems = List<Problem>(), is_failing = List<Bool>()
  if card.quantity is none {
    problems.push(Problem { place: "quantity", fault: :no_quantity })
  }

  for at in 0..@face.size {
    in_frame = @problems_in_frame(at, card)
    is_failing.push(not in_frame.is_empty())
    problems.append(in_frame)
  }

  if @back is some(back) { problems.append(back.losses()) }
  Findings { problems, is_failing }
}

spec fn has_columns_for(frame: Frame, card: Card) -> Bool {
  card.cells.has(frame.column) and card.cells.has(frame.condition.column() else frame.column)
}

pub fn Layout.problems_in_frame(self, at: Size, card: Card) -> List<Problem> {
  require at < @face.size
  proved require every part in @face { stays_in_frame(part) }

  claim if @face[at].is_cut() { not result.is_empty() }

  // A frame has a problem for just these reasons.
  claim result.is_empty()
    == (@face[at].is_whole()
      and has_columns_for(@face[at].frame, card)
      and every other_at, other in @face { other_at == at or are_clear(@face[at], other) })

  part = @face[at]
  var overlaps = List<Problem>()
  for other_at, other in @face {
    invariant overlaps.is_empty()
      == every done in 0..other_at { done == at or are_clear(part, @face[done]) }

    if other_at != at { overlaps.append(part.problems_with(other)) }
  }

  part.losses() + missing_columns(part.frame, card) + overlaps
}

fn missing_columns(frame: Frame, card: Card) -> List<Problem> {
  claim result.is_empty() == has_columns_for(frame, card)

  var columns: List<Text> = [frame.column]
  if frame.condition.column() is some(column) { columns.push_unique(column) }
  columns
    .filter(column => not card.cells.has(column))
    .map(column => Problem { place: frame.column, fault: :missing_column(column) })
}

fn Part.losses(self) -> List<Problem> {
  claim result.is_empty() == @is_whole()

  var losses = List<Problem>()
  if @is_cut() {
    losses.push(Problem { place: @frame.column, fault: :cut(spell(@setting.cut_letters())) })
  }

  if not @unknown.is_empty() {
    losses.push(Problem { place: @frame.column, fault: :unprintable(@unknown.join(", ")) })
  }

  losses
}

// Frames may overlap, as a cost does in the corner of a title, so long as nothing prints on their
// letters. If anything does, it's a problem in both frames, since resizing either may mend it.
fn Part.problems_with(self, other: Part) -> List<Problem> {
  proved require stays_in_frame(self) and stays_in_frame(other)
  claim result.is_empty() == are_clear(self, other)

  (ours, theirs) = (@frame.column, other.frame.column)
  var faults = List<Fault>()
  if @collides_with(other) { faults.push(:overlap(theirs)) }
  if @strikes(other) { faults.push(:strike(ours, theirs)) }
  if other.strikes(self) { faults.push(:strike(theirs, ours)) }
  faults.map(fault => Problem { place: ours, fault })
}

fn Part.strikes(self, other: Part) -> Bool {
  proved require stays_in_frame(other)
  claim result == outline_strikes(self, other)

  edges = @frame.area.rect()
  if not (@is_shown and @frame.is_outlined and edges.overlaps(other.frame.area.rect())) {
    return false
  }

  other.ink_in(edges).any(ink => not edges.inset(outline_width).contains(ink))
}

fn Part.collides_with(self, other: Part) -> Bool {
  proved require stays_in_frame(self) and stays_in_frame(other)
  claim result == letters_collide(self, other)

  if not @frame.area.rect().overlaps(other.frame.area.rect()) { return false }
  theirs = other.ink_in(@frame.area.rect())
  @ink_in(other.frame.area.rect()).any(ink => theirs.any(their_ink => ink.overlaps(their_ink)))
}

fn Part.ink_in(self, region: Rect) -> List<Rect> {
  @setting.marks.filter_map(mark => {
    if not mark.is_cut and mark.ink().overlaps(region) { mark.ink() } else { none }
  })
}

// A strike is a problem in two frames, but is told only once. Strikes come first, since a quote of
// lost text can take all the room that there is.
pub fn describe(problems: [Problem]) -> Text {
  var strikes = List<Text>(), others = List<Text>()
  for problem in problems {
    sentence = problem.describe()
    if problem.fault is :strike(_, _) {
      strikes.push_unique(sentence)
    } else {
      others.push(sentence)
    }
  }

  (strikes + others).join("; ")
}

fn Problem.describe(self) -> Text {
  match @fault {
    :cut(text) => "{@place} loses “{text}”"
    :unprintable(text) => "{@place} can't print {text}"
    :overlap(other) => "{@place} runs into {other}"
    :strike(outline, letters) => "the outline of {outline} runs through {letters}"
    :missing_column(column) => "the list has no column {column}"
    :no_quantity => "quantity isn't a number from 0 to {max_quantity}"
  }
}
