// An original with its view, and the map between the two.
import ./pieces { Piece, Role }
import ./spans { Span }

pub type Kind = hidden(Role) | decoded

// A piece that looks different in the view. All that lies between two marks is shown as it is.
pub data Mark { kind: Kind, source: Span, view: Span }

pub type Layout {
  pub readonly original: Text,
  pub readonly view: Text,
  pub readonly marks: List<Mark>,
}

// The pieces don't spell out the original. `at` is where the first wrong or missing one starts.
pub data Misread { at: Size }

pub Misread is Shown {
  fn text(self) -> Text { "the pieces don't match the original from byte {@at}" }
}

pub fn Layout.new(original: Str, pieces: [Piece]) -> Layout fails Misread {
  var view = "", marks = List<Mark>(), at = 0
  for piece in pieces {
    if not original.bytes[at..].starts_with(piece.source()) { fail Misread { at } }

    source = Span { start: at, end: at + piece.source().size }
    shown = Span { start: view.size, end: view.size + piece.text().size }
    if mark_kind(piece) is some(kind) { marks.push(Mark { kind, source, view: shown }) }
    view.add(piece.text())
    at = source.end
  }

  if at < original.size { fail Misread { at } }
  Layout { original, view, marks }
}

// Returns none if the piece is the same in the original and the view. One that shows nothing is
// hidden, whatever it's called, since no edit to the view could have been meant for it.
fn mark_kind(piece: Piece) -> Kind? {
  if piece.source() == piece.text() { return none }

  match piece {
    :shown(_) => none
    :hidden(_, role) => :hidden(role)
    :decoded(_, text) => if text.is_empty() { :hidden(:other) } else { :decoded }
  }
}
