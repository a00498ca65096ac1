// Carries edits made to a plain view of a text back into the original, and keeps the markup,
// escapes and spacing that the view left out.

pub module

import ./core/layout { Layout }
import ./core/pieces

pub type Piece = pieces.Piece
pub type Role = pieces.Role
pub type Misread = layout.Misread

// How to read one kind of original.
pub data Format {
  // Cuts an original into pieces, in order. If it's malformed, return the pieces before the fault.
  split: fn(Str) -> List<Piece>,
}

// An original, and the plain view of it.
pub type Document { format: Format, layout: Layout }

pub fn Document.new(original: Str, take format: Format) -> Document fails Misread {
  Document { layout: Layout(original, format.split(original)), format }
}

pub fn Document.view(self) -> Str { @layout.view }
