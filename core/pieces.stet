// How a caller describes an original.

// A run of the original's bytes, which come first in each case, and what the view shows for them.
pub type Piece =
  // Text that the view shows as it is.
  | shown(Str)
  // Markup that the view leaves out, such as `<b>`. No edit removes it.
  | hidden(Str, Role)
  // Another spelling of some text, such as `&amp;` for `&`. An edit to that text replaces it.
  | decoded(Str, Text)
  // Markup that shows as text, such as `</p>` for a line break, or a placeholder. It's kept as a
  // hidden piece is, so an edit to its text is refused.
  | locked(Str, Text)

// What a hidden piece does, which decides the side of it that new text goes on.
pub type Role =
  // These surround a phrase, as `<b>` and `</b>` do. New words at their edges go outside.
  | inline_start
  | inline_end
  // These surround all the text that's there, as `<p>` and `</p>` do. New text stays inside.
  | block_start
  | block_end
  // This has no inside, as with a comment or a picture.
  | other

// The piece's bytes in the original.
pub fn Piece.source(self) -> Str {
  match self {
    :shown(source) | :hidden(source, _) | :decoded(source, _) | :locked(source, _) => source
  }
}

// What the view shows for the piece.
pub fn Piece.text(self) -> Str {
  match self {
    :shown(source) => source
    :hidden(_, _) => ""
    :decoded(_, text) | :locked(_, text) => text
  }
}

// How much of the start of a view the pieces show.
pub fn shown_size(pieces: [Piece], view: [u8]) -> Size {
  var size = 0
  for piece in pieces {
    same = view[size..].common_prefix(piece.text()).size
    size += same
    if same < piece.text().size { break }
  }

  size
}

// The claims are written in terms of these definitions, which are never compiled.

pub spec fn source_of(pieces: [Piece]) -> [u8] {
  last = pieces.last() else return []
  source_of(pieces[..pieces.size - 1]) + match last {
    :shown(source) | :hidden(source, _) | :decoded(source, _) | :locked(source, _) => source.bytes
  }
}

pub spec fn view_of(pieces: [Piece]) -> [u8] {
  last = pieces.last() else return []
  before = view_of(pieces[..pieces.size - 1])
  match last {
    :shown(text) => before + text.bytes
    :hidden(_, _) => before
    :decoded(_, text) | :locked(_, text) => before + text.bytes
  }
}

// The bytes of each piece that's locked or shows nothing, in order, apart from wholly empty ones.
pub spec fn markup_of(pieces: [Piece]) -> [[u8]] {
  last = pieces.last() else return []
  before = markup_of(pieces[..pieces.size - 1])
  match last {
    :shown(_) => before
    :hidden(source, _) => if source.size > 0 { before + [source.bytes] } else { before }
    :decoded(source, text) => if source.size > 0 and text.size == 0 {
      before + [source.bytes]
    } else {
      before
    }
    :locked(source, text) => if source.size + text.size > 0 {
      before + [source.bytes]
    } else {
      before
    }
  }
}
