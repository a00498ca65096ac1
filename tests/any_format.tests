// Generated edits in generated formats, which `apply` has to make exactly or refuse.
import cleancopy { Document, Refusal }
import ./helpers/calls { updated }
import ./helpers/keystrokes { Keystrokes, edited_by }
import ./helpers/signs {
  Part, Placed, Sign, Signs, expect_faithful, joined, overlap, placed, readable, view_of,
}

// The span of the original runs from the first piece that shows the removed text to the last. For
// an insertion, it has the hidden pieces at that point.
fn expect_located(pieces: [Placed], edited: Str, refusal: Refusal) {
  removed = view_of(pieces)[refusal.view.start..refusal.view.end]
  added = edited[refusal.edited.start..refusal.edited.end]
  expect removed != added

  showing = pieces.filter(piece => not piece.text.is_empty())
  if removed.is_empty() {
    before = showing.last_where(piece => piece.view.end <= refusal.view.start)
    after = showing.first_where(piece => piece.view.end > refusal.view.start)
    expect refusal.original.start == (before?.source.end else 0)
    expect refusal.original.end == (after?.source.start else pieces.sum(piece => piece.bytes.size))
  } else {
    inside = showing.filter(piece => overlap(piece.view, refusal.view))
    expect view_of(inside) == removed
    expect refusal.original == inside[0].source.through(inside[inside.size - 1].source)
  }

  is_locked = showing.any(piece => piece.is_markup and overlap(piece.view, refusal.view))
  expect (refusal.reason == :locked) == is_locked
  if not is_locked { expect (refusal.reason == :cannot_escape) == added.has('!') }
}

fn expect_carried_or_located(original: Str, signs: Signs, edited: Str) {
  update = Document(original, signs.format()).apply(edited) catch Refusal(refusal) {
    expect_located(placed(original, signs), edited, refusal)
    return
  }

  expect_faithful(original, signs, edited, update)
}

test "in any format, an edit is carried back exactly, or refused with its location" (
  signs: Signs,
  parts: List<Part>,
  strokes: List<Keystrokes<Part>>,
) {
  original = readable(parts)
  view = view_of(placed(original, signs))
  expect Document(original, signs.format()).view() == view
  expect_carried_or_located(original, signs, edited_by(view, strokes.first_items(4)))
}

test "in any format, a wholly new view is carried back exactly, or refused with its location" (
  signs: Signs,
  parts: List<Part>,
  others: List<Part>,
) {
  expect_carried_or_located(readable(parts), signs, joined(others))
}

// What happens to one word, which may have a sign after it.
type Fate = kept | respelled | extended | followed | deleted
type SignPart = Part where it is :dollar | :percent | :section
data Word { fate: Fate, sign: SignPart? }

// The whole answer is known, since the signs are in the expected original just as they were.
fn expect_only_words_fixed(signs: Signs, words: [Word]) {
  var original = "", expected = ""
  for index, word in words {
    fixed = match word.fate {
      :kept => "w{index}teh "
      :respelled => "w{index}the "
      :extended => "w{index}tehs "
      :followed => "w{index}teh and "
      :deleted => ""
    }

    sign = if word.sign is some(part) { "{part.text} " } else { "" }
    original.add("w{index}teh {sign}")
    expected.add(fixed + sign)
  }

  edited = view_of(placed(expected, signs))
  expect Document(original, signs.format()).apply(edited).text == expected
}

type Respelling = Word where it.fate is :kept | :respelled | :extended

test "in any format, respelling words is never refused, and changes nothing else" (
  signs: Signs,
  words: List<Respelling>,
) {
  expect_only_words_fixed(signs, words)
}

test "words can come and go around placeholders that show as words" (words: List<Word>) {
  signs = Signs {
    dollar: Sign { meaning: :locked(:person), then: none },
    percent: Sign { meaning: :locked(:phrase), then: none },
    section: Sign { meaning: :shown, then: :locked(:letter) },
  }

  expect_only_words_fixed(signs, words)
}

// README.md gives this limit. If the comparison learns to accept them, change that too.
test "some edits on both sides of a locked piece are refused, but work one side at a time" {
  signs = Signs {
    dollar: Sign { meaning: :locked(:person), then: none },
    percent: Sign { meaning: :locked(:bar), then: none },
    section: Sign { meaning: :shown, then: none },
  }

  (original, halfway, wanted) = each(
    ("x $ y", "y $ y", "y $ x"),
    ("x % y z", "x and % y z", "x and % z"),
    ("x$y", "abc$y", "abc$def"),
    ("the cat%a dog", "a cat%a dog", "a cat%the dog"),
  )

  edited = view_of(placed(wanted, signs))
  expect updated(original, signs.format(), edited) fails Refusal { reason: :locked, .. }
  expect updated(original, signs.format(), view_of(placed(halfway, signs))) == halfway
  expect updated(halfway, signs.format(), edited) == wanted
}
