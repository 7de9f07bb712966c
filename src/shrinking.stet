// Chooses the size of each frame's type on one card.
part of layout

// Says that the part, in the place of `face[at]`, keeps off every other outline and the letters
// that are already in place. Its own outline doesn't count, since smaller type wouldn't move that.
spec fn keeps_clear(part: Part, face: [Part], at: Int) -> Bool {
  every other_at, other in face {
    other_at == at
      or (not outline_strikes(other, part)
        and ((other_at < at and other.frame.style.smallest is not none)
          or not letters_collide(part, other)))
  }
}

// Says that the part's letters are all of one size that's allowed, and are set as usual for it.
spec fn has_allowed_size(part: Part) -> Bool {
  (style, size) = (part.frame.style, part.setting.size)
  2 * (style.smallest else style.points) <= size <= 2 * style.points
    and (every mark in part.setting.marks { mark.em == size * 25_400 / 144 })
    and if part.refilled(part.letters(), size) returns same { same == part }
}

// Says that the rule takes `chosen` over `other`, which has the same letters at another size.
spec fn is_preferred(chosen: Part, other: Part, face: [Part], at: Int) -> Bool {
  is_largest = chosen.setting.size >= other.setting.size
  if chosen.is_cut() {
    other.is_cut() and chosen.setting.size <= other.setting.size
  } else if keeps_clear(chosen, face, at) {
    is_largest or other.is_cut() or not keeps_clear(other, face, at)
  } else {
    other.is_cut() or (is_largest and not keeps_clear(other, face, at))
  }
}

spec fn has_best_size(part: Part, face: [Part], at: Int) -> Bool {
  every size: HalfPoints {
    if part.frame.style.smallest_size() <= size <= part.frame.style.full_size()
        and part.refilled(part.letters(), size) returns other {
      is_preferred(part, other, face, at)
    }
  }
}

// Says that at each larger size, the frame would lose text or clash with another, as they print.
spec fn is_no_smaller_than_needed(face: [Part], at: Size) -> Bool {
  part = face[at]
  every size: HalfPoints {
    if part.setting.size < size <= part.frame.style.full_size()
        and part.refilled(part.letters(), size) returns larger {
      larger.is_cut() or any other_at, other in face {
        other_at != at and (letters_collide(larger, other) or outline_strikes(other, larger))
      }
    }
  }
}

// Says that the parts differ only in the size of their type.
spec fn is_resized(part: Part, original: Part) -> Bool {
  part.frame == original.frame
    and part.is_shown == original.is_shown
    and part.unknown == original.unknown
    and part.letters() == original.letters()
}

// What's true of a part at each step.
spec fn is_sound(part: Part) -> Bool {
  has_allowed_size(part) and stays_in_frame(part) and not outline_strikes(part, part)
}

spec fn all_fit(face: [Part]) -> Bool {
  every at, part in face {
    not part.is_cut() and every other_at, other in face { other_at == at or are_clear(part, other) }
  }
}

// `face` starts with every frame at its full size.
fn shrink_to_fit(edit face: List<Part>) {
  proved require every part in face { is_sound(part) and part.shrinkage() == 0 }
  claim face.size == (old face).size
  claim every at, part in face { is_resized(part, (old face)[at]) and is_sound(part) }
  claim every at, part in face { has_best_size(part, face, at) }
  claim if all_fit(old face) { face == old face }

  for at in reverse 0..face.size {
    invariant every k, part in face { is_resized(part, (old face)[k]) and is_sound(part) }
    invariant every k in 0..at { face[k] == (old face)[k] }
    invariant every k in at..face.size { has_best_size(face[k], face, k) }

    if face[at].frame.style.can_shrink() { face[at] = fitted(face, at) }
  }
}

// Smaller type can collide where larger type was clear, since its letters move. So the sizes are
// tried in order, and not by halving.
fn fitted(face: [Part], at: Size) -> Part {
  require at < face.size
  proved require every part in face { is_sound(part) }
  proved require face[at].shrinkage() == 0
  claim is_resized(result, face[at]) and is_sound(result) and has_best_size(result, face, at)
  claim if not face[at].is_cut() and keeps_clear(face[at], face, at) { result == face[at] }

  part = face[at]
  if not part.is_cut() and part.is_clear_in(face, at) { return part }

  style = part.frame.style
  letters = part.letters()
  var largest_uncut: Part? = if part.is_cut() { none } else { part }
  for size in reverse style.smallest_size()..style.full_size() {
    invariant if largest_uncut is some(best) {
      is_resized(best, part)
        and is_sound(best)
        and best.setting.size >= size
        and not best.is_cut()
        and not keeps_clear(best, face, at)
    }

    invariant every done: HalfPoints {
      if size <= done <= style.full_size() and part.refilled(letters, done) returns other {
        other.is_cut()
          or (largest_uncut is some(best)
            and best.setting.size >= done
            and not keeps_clear(other, face, at))
      }
    }

    // The quick test only saves work while the type is still too large.
    if largest_uncut is none and typeset.overflows(letters, size, room_in(part.frame)) { continue }
    tried = part.refilled(letters, size)
    if tried.is_cut() { continue }
    if tried.is_clear_in(face, at) { return tried }
    if largest_uncut is none { largest_uncut = tried }
  }

  largest_uncut else part.refilled(letters, style.smallest_size())
}

fn Part.letters(self) -> List<Letter> { @setting.marks.map(mark => mark.letter) }

fn Part.refilled(self, letters: [Letter], size: HalfPoints) -> Part {
  claim result.letters() == letters and result.setting.size == size
  claim stays_in_frame(result) and not outline_strikes(result, result)

  setting = typeset.set(letters, size, @frame.style, room_in(@frame))
  Part { frame: @frame, is_shown: @is_shown, setting, unknown: @unknown }
}

fn Part.is_clear_in(self, face: [Part], at: Size) -> Bool {
  proved require stays_in_frame(self) and every part in face { stays_in_frame(part) }
  claim result == keeps_clear(self, face, at)

  for other_at, other in face {
    if other_at == at { continue }
    is_in_place = other_at > at or not other.frame.style.can_shrink()
    if other.strikes(self) or (is_in_place and @collides_with(other)) { return false }
  }

  true
}
