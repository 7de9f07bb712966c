// The paper that the cards are printed on, and which sides of it.

// These lengths are in micrometers.
pub table Paper | title: Str | width: Int | height: Int {
  a4            | "A4"       | 210_000    | 297_000
  letter        | "Letter"   | 215_900    | 279_400
}

// The edge about which a sheet is turned over to print its other side.
pub table Flip | title: Str {
  long_edge    | "long edge"
  short_edge   | "short edge"
}

// Which sides of the cards are printed.
pub table Sides   | title: Str {
  faces_and_backs | "faces and backs"
  faces_only      | "faces only"
}

pub fn Sides.has_backs(self) -> Bool { self is :faces_and_backs }
