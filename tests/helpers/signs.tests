// Generated formats. Each gives its own meaning to a few signs, which may be any kind of piece,
// anywhere in a line, and may have a piece with no bytes after them. `placed` reads them plainly,
// and is kept apart from the package's own code so that it can check that.
import cleancopy { Format, Piece, Role, Span, Update }
import ./calls { span }
import ./keystrokes { Typable }

pub table Shows | text: Str {
  nothing       | ""
  letter        | "a"
  person        | "Ann"
  phrase        | "a cat a"
  dots          | "..."
  bar           | "|"
  space         | " "
  line_break    | "\n"
  accent        | "\u{301}"
  half_flag     | "🇫"
}

pub type Meaning = shown | hidden(Role) | decoded(Shows) | locked(Shows)
pub data Sign { meaning: Meaning, then: Meaning? }
pub data Signs { dollar: Sign, percent: Sign, section: Sign }

fn Meaning.piece(self, source: Str) -> Piece {
  from source

  match self {
    :shown => :shown(source)
    :hidden(role) => :hidden(source, role)
    :decoded(shows) => :decoded(source, shows.text)
    :locked(shows) => :locked(source, shows.text)
  }
}

// The pieces stop at a `?` that starts a line, so an edit can make the original unreadable.
fn split(original: Str, signs: Signs) -> List<Piece> {
  from original

  var pieces = List<Piece>(), rest = original.cut_text("\n?").0
  while not rest.is_empty() {
    source = rest.first_chars(1)
    rest = rest[source.size..]
    sign = match source {
      "$" => signs.dollar
      "%" => signs.percent
      "§" => signs.section
      else => Sign { meaning: :shown, then: none }
    }

    pieces.push(sign.meaning.piece(source))
    if sign.then is some(meaning) { pieces.push(meaning.piece(source[..0])) }
  }

  pieces
}

// It can't spell `!`, and carelessly lets the signs through.
fn escape(text: Str, _before: Str) -> Text? {
  if text.has('!') { none } else { text }
}

pub fn Signs.format(self) -> Format { Format { split: split(_, self), escape } }

pub table Part | text: Str {
  dollar       | "$"
  percent      | "%"
  section      | "§"
  a            | "a"
  cat          | "cat"
  person       | "Ann"
  dot          | "."
  space        | " "
  line_break   | "\n"
  crlf         | "\r\n"
  accented     | "é"
  accent       | "\u{301}"
  half_flag    | "🇫"
  han          | "猫"
  bang         | "!"
  query        | "?"
}

pub Part is Typable {
  fn typed(self) -> Text { @text }
}

pub fn joined(parts: [Part]) -> Text { parts.map(part => part.text).join("") }

// An original that can be read to its end.
pub fn readable(parts: [Part]) -> Text { joined(parts).replace("\n?", "\n.") }

// A piece, with where it is in the original and in the view.
pub data Placed { source: Span, view: Span, bytes: Text, text: Text, is_markup: Bool }

pub fn placed(original: Str, signs: Signs) -> List<Placed> {
  var found = List<Placed>(), source = span(0, 0), view = span(0, 0)
  for piece in split(original, signs) {
    (bytes, text) = (piece.source(), piece.text())
    if bytes.is_empty() and text.is_empty() { continue }

    source = span(source.end, source.end + bytes.size)
    view = span(view.end, view.end + text.size)
    is_markup = text.is_empty() or piece is :locked(_, _)
    found.push(Placed { source, view, bytes, text, is_markup })
  }

  found
}

pub fn view_of(pieces: [Placed]) -> Text { pieces.map(piece => piece.text).join("") }

fn markup_of(pieces: [Placed]) -> List<Text> {
  pieces.filter(piece => piece.is_markup).map(piece => piece.bytes)
}

pub fn overlap(a: Span, b: Span) -> Bool { a.start < b.end and b.start < a.end }

// From the first piece that shows some of the span to the last. For an insertion between two
// pieces, it's the hidden ones there.
pub fn source_of(pieces: [Placed], within: Span) -> Span {
  showing = pieces.filter(piece => not piece.text.is_empty())
  inside = showing.filter(piece => overlap(piece.view, within))
  if inside.size > 0 {
    return inside[0].source.through(inside[inside.size - 1].source)
  }

  before = showing.last_where(piece => piece.view.end <= within.start)
  after = showing.first_where(piece => piece.view.end > within.start)
  span(before?.source.end else 0, after?.source.start else pieces.sum(piece => piece.bytes.size))
}

pub fn expect_faithful(original: Str, signs: Signs, edited: Str, update: Update) {
  (before, after) = (placed(original, signs), placed(update.text, signs))
  expect view_of(after) == edited and markup_of(after) == markup_of(before)

  var bytes = copy original.bytes
  for change in reverse update.edits {
    expect not before.any(piece => piece.is_markup and overlap(piece.source, change.span))
    bytes = concat([bytes[..change.span.start], change.text, bytes[change.span.end..]])
  }

  expect bytes == update.text.bytes
}
