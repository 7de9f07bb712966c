// Chooses the size of each frame's type on one card.
part of layout

// `face` starts with every frame at its full size.
fn shrink_to_fit(edit face: List<Part>) {
  for at in reverse 0..face.size {
    if face[at].frame.style.can_shrink() { face[at] = fitted(face, at) }
  }
}

// Smaller type can collide where larger type was clear, since its letters move. So the sizes are
// tried in order, and not by halving.
fn fitted(face: [Part], at: Size) -> Part {
  part = face[at]
  if not part.is_cut() and part.is_clear_in(face, at) { return part }

  style = part.frame.style
  letters = part.setting.marks.map(mark => mark.letter)
  var largest_uncut: Part? = if part.is_cut() { none } else { part }
  for size in reverse style.smallest_size()..style.full_size() {
    if largest_uncut is none and typeset.overflows(letters, size, room_in(part.frame)) { continue }
    tried = part.refilled(letters, size)
    if tried.is_cut() { continue }
    if tried.is_clear_in(face, at) { return tried }
    if largest_uncut is none { largest_uncut = tried }
  }

  largest_uncut else part.refilled(letters, style.smallest_size())
}

fn Part.refilled(self, letters: [Letter], size: HalfPoints) -> Part {
  setting = typeset.set(letters, size, @frame.style, room_in(@frame))
  Part { frame: @frame, is_shown: @is_shown, setting, unknown: @unknown }
}

// Says whether this part, in the place of `face[at]`, keeps off every other outline and the letters
// that are already in place. Its own outline doesn't count, since smaller type wouldn't move that.
fn Part.is_clear_in(self, face: [Part], at: Size) -> Bool {
  for other_at, other in face {
    if other_at == at { continue }
    is_in_place = other_at > at or not other.frame.style.can_shrink()
    if other.strikes(self) or (is_in_place and @collides_with(other)) { return false }
  }

  true
}
