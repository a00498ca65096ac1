// Generated formats. Each gives its own meaning to a few signs, which may be any kind of piece,
// anywhere in a line, and may have a piece with no bytes after them.
import cleancopy { Document, Format, Piece, Refusal, Role, Span, Update }
import ./helpers/calls { retyped, span, updated }

pub table Shows | text: Str {
  nothing       | ""
  letter        | "a"
  person        | "Ann"
  phrase        | "a cat a"
  dots          | "..."
  bar           | "|"
  space         | " "
  line_break    | "\n"
  accent        | "\u{301}"
  half_flag     | "🇫"
}

pub type Meaning = shown | hidden(Role) | decoded(Shows) | locked(Shows)
pub data Sign { meaning: Meaning, then: Meaning? }
pub data Signs { dollar: Sign, percent: Sign, section: Sign }

fn Meaning.piece(self, source: Str) -> Piece {
  from source

  match self {
    :shown => :shown(source)
    :hidden(role) => :hidden(source, role)
    :decoded(shows) => :decoded(source, shows.text)
    :locked(shows) => :locked(source, shows.text)
  }
}

// The pieces stop at a `?` that starts a line, so an edit can make the original unreadable.
fn split(original: Str, signs: Signs) -> List<Piece> {
  from original

  var pieces = List<Piece>(), rest = original.cut_text("\n?").0
  while not rest.is_empty() {
    source = rest.first_chars(1)
    rest = rest[source.size..]
    sign = match source {
      "$" => signs.dollar
      "%" => signs.percent
      "§" => signs.section
      else => Sign { meaning: :shown, then: none }
    }

    pieces.push(sign.meaning.piece(source))
    if sign.then is some(meaning) { pieces.push(meaning.piece(source[..0])) }
  }

  pieces
}

// It can't spell `!`, and carelessly lets the signs through.
fn escape(text: Str, _before: Str) -> Text? {
  if text.has('!') { none } else { text }
}

pub fn Signs.format(self) -> Format { Format { split: split(_, self), escape } }

pub table Part | text: Str {
  dollar       | "$"
  percent      | "%"
  section      | "§"
  a            | "a"
  cat          | "cat"
  person       | "Ann"
  dot          | "."
  space        | " "
  line_break   | "\n"
  crlf         | "\r\n"
  accented     | "é"
  accent       | "\u{301}"
  half_flag    | "🇫"
  han          | "猫"
  bang         | "!"
  query        | "?"
}

pub fn joined(parts: [Part]) -> Text { parts.map(part => part.text).join("") }

pub data Keystrokes { at: u8, removed: u8, typed: List<Part> }

pub fn edited_by(view: Str, strokes: [Keystrokes]) -> Text {
  var text: Text = view
  for stroke in strokes {
    text = retyped(text, stroke.at, stroke.removed, joined(stroke.typed.first_items(3)))
  }

  text
}

// A piece, with where it is in the original and in the view.
pub data Placed { source: Span, view: Span, bytes: Text, text: Text, is_markup: Bool }

pub fn placed(original: Str, signs: Signs) -> List<Placed> {
  var found = List<Placed>(), source = span(0, 0), view = span(0, 0)
  for piece in split(original, signs) {
    (bytes, text) = (piece.source(), piece.text())
    if bytes.is_empty() and text.is_empty() { continue }

    source = span(source.end, source.end + bytes.size)
    view = span(view.end, view.end + text.size)
    is_markup = text.is_empty() or piece is :locked(_, _)
    found.push(Placed { source, view, bytes, text, is_markup })
  }

  found
}

pub fn view_of(pieces: [Placed]) -> Text { pieces.map(piece => piece.text).join("") }

fn markup_of(pieces: [Placed]) -> List<Text> {
  pieces.filter(piece => piece.is_markup).map(piece => piece.bytes)
}

pub fn overlap(a: Span, b: Span) -> Bool { a.start < b.end and b.start < a.end }

pub fn expect_faithful(original: Str, signs: Signs, edited: Str, update: Update) {
  (before, after) = (placed(original, signs), placed(update.text, signs))
  expect view_of(after) == edited and markup_of(after) == markup_of(before)

  var bytes = copy original.bytes
  for change in reverse update.edits {
    expect not before.any(piece => piece.is_markup and overlap(piece.source, change.span))
    bytes = concat([bytes[..change.span.start], change.text, bytes[change.span.end..]])
  }

  expect bytes == update.text.bytes
}

// The span of the original runs from the first piece that shows the removed text to the last. For
// an insertion, it has the hidden pieces at that point.
fn expect_located(pieces: [Placed], edited: Str, refusal: Refusal) {
  removed = view_of(pieces)[refusal.view.start..refusal.view.end]
  added = edited[refusal.edited.start..refusal.edited.end]
  expect removed != added

  showing = pieces.filter(piece => not piece.text.is_empty())
  if removed.is_empty() {
    before = showing.last_where(piece => piece.view.end <= refusal.view.start)
    after = showing.first_where(piece => piece.view.end > refusal.view.start)
    expect refusal.original.start == (before?.source.end else 0)
    expect refusal.original.end == (after?.source.start else pieces.sum(piece => piece.bytes.size))
  } else {
    inside = showing.filter(piece => overlap(piece.view, refusal.view))
    expect view_of(inside) == removed
    expect refusal.original == inside[0].source.through(inside[inside.size - 1].source)
  }

  is_locked = showing.any(piece => piece.is_markup and overlap(piece.view, refusal.view))
  expect (refusal.reason == :locked) == is_locked
  if not is_locked { expect (refusal.reason == :cannot_escape) == added.has('!') }
}

fn expect_carried_or_located(original: Str, signs: Signs, edited: Str) {
  update = Document(original, signs.format()).apply(edited) catch Refusal(refusal) {
    expect_located(placed(original, signs), edited, refusal)
    return
  }

  expect_faithful(original, signs, edited, update)
}

test "in any format, an edit is carried back exactly, or refused with its location" (
  signs: Signs,
  parts: List<Part>,
  strokes: List<Keystrokes>,
) {
  original = joined(parts).replace("\n?", "\n.")
  view = view_of(placed(original, signs))
  expect Document(original, signs.format()).view() == view
  expect_carried_or_located(original, signs, edited_by(view, strokes.first_items(4)))
}

test "in any format, that holds for a view that's replaced by any other" (
  signs: Signs,
  parts: List<Part>,
  others: List<Part>,
) {
  expect_carried_or_located(joined(parts).replace("\n?", "\n."), signs, joined(others))
}

// What happens to one word, which may have a sign after it.
type Fate = kept | respelled | extended | followed | deleted
type SignPart = Part where it is :dollar | :percent | :section
data Word { fate: Fate, sign: SignPart? }

// The whole answer is known, since the signs are in the expected original just as they were.
fn expect_only_words_fixed(signs: Signs, words: [Word]) {
  var original = "", expected = ""
  for index, word in words {
    fixed = match word.fate {
      :kept => "w{index}teh "
      :respelled => "w{index}the "
      :extended => "w{index}tehs "
      :followed => "w{index}teh and "
      :deleted => ""
    }

    sign = if word.sign is some(part) { "{part.text} " } else { "" }
    original.add("w{index}teh {sign}")
    expected.add(fixed + sign)
  }

  edited = view_of(placed(expected, signs))
  expect Document(original, signs.format()).apply(edited).text == expected
}

type Respelling = Word where it.fate is :kept | :respelled | :extended

test "in any format, respelling words is never refused, and changes nothing else" (
  signs: Signs,
  words: List<Respelling>,
) {
  expect_only_words_fixed(signs, words)
}

test "words can come and go around placeholders that show as words" (words: List<Word>) {
  signs = Signs {
    dollar: Sign { meaning: :locked(:person), then: none },
    percent: Sign { meaning: :locked(:phrase), then: none },
    section: Sign { meaning: :shown, then: :locked(:letter) },
  }

  expect_only_words_fixed(signs, words)
}

// README.md lists these. If the comparison learns to accept them, change that too.
test "some edits on both sides of a locked piece are refused, but work one side at a time" {
  signs = Signs {
    dollar: Sign { meaning: :locked(:person), then: none },
    percent: Sign { meaning: :locked(:bar), then: none },
    section: Sign { meaning: :shown, then: none },
  }

  (original, halfway, wanted) = each(
    ("x $ y", "y $ y", "y $ x"),
    ("x % y z", "x and % y z", "x and % z"),
    ("x$y", "abc$y", "abc$def"),
    ("the cat%a dog", "a cat%a dog", "a cat%the dog"),
  )

  edited = view_of(placed(wanted, signs))
  expect updated(original, signs.format(), edited) fails Refusal { reason: :locked, .. }
  expect updated(original, signs.format(), view_of(placed(halfway, signs))) == halfway
  expect updated(halfway, signs.format(), edited) == wanted
}
