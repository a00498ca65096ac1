// Generated fixes, checked against README.md's rules under "Making the fixes that can be made".
import cleancopy { Document, Fix, Format, Outcome, Piece, Span, Update }
import ./helpers/calls { fix, span, with_fixes }
import ./helpers/formats { unescaped }
import ./helpers/keystrokes { Keystrokes, edited_by }
import ./helpers/signs {
  Part, Sign, Signs, expect_faithful, joined, overlap, placed, readable, source_of, view_of,
}

// A fix near the view, whose span may be past its end or inside a character.
data Guess { at: u8, removed: u8, typed: List<Part> }

fn Guess.fix_for(self, view: Str) -> Fix {
  start = Int(@at) % (view.size + 2)
  fix(start, start + Int(@removed) % 6, joined(@typed.first_items(2)))
}

fn is_good(view: Str, span: Span) -> Bool {
  span.end <= view.size
    and view.bytes[..span.start].utf8() is not none
    and view.bytes[span.end..].utf8() is not none
}

fn clash(a: Span, b: Span) -> Bool {
  max(a.start, b.start) < min(a.end, b.end)
    or (a.is_empty() and b.start < a.start < b.end)
    or (b.is_empty() and a.start < b.start < a.end)
}

fn places_in_order(fixes: [Fix]) -> List<Int> {
  List
    .filled_by(fixes.size, i => (fixes[i].span.start, fixes[i].span.end, i))
    .sorted()
    .map(key => key.2)
}

// Checks which fixes were left out and why, and returns the others in order.
fn expect_sifted(
  view: Str,
  fixes: [Fix],
  outcome: Outcome<Size>,
  work_together: fn([Fix]) -> Bool,
) -> List<Fix> {
  var made = List<Fix>(), rest = List<Fix>(), failed = List<Fix>(), count = 0
  for place in places_in_order(fixes) {
    one = fixes[place]
    if is_good(view, one.span) and not rest.any(other => clash(other.span, one.span)) {
      rest.push(one)
    }

    reason = outcome.left_out.first_where(left => left.place == place)?.reason
    if not is_good(view, one.span) {
      expect reason == :bad_span
    } else if made.any(other => clash(other.span, one.span)) {
      expect reason == :overlaps
    } else if reason is none {
      made.push(one)
    } else if reason == :untried {
      was = one.span.text_in(view)
      expect failed.count(other => other.text == one.text and other.span.text_in(view) == was) >= 10
    } else {
      expect reason is not some(:bad_span | :overlaps) and not work_together(made + [one])
      failed.push(one)
    }

    if reason is not none {
      expect outcome.left_out[count].place == place and outcome.left_out[count].view == one.span
      count += 1
    }
  }

  expect count == outcome.left_out.size and outcome.view == with_fixes(view, made)
  if work_together(rest) { expect made == rest }
  made
}

fn expect_no_harm<Place>(original: Str, signs: Signs, made: [Fix], outcome: Outcome<Place>) {
  expect_faithful(original, signs, outcome.view, Update {
    text: outcome.text,
    edits: outcome.edits,
  })

  // A piece's bytes are only rewritten if one of the fixes that were made reaches its text.
  pieces = placed(original, signs)
  for piece in pieces {
    if outcome.edits.any(change => overlap(change.span, piece.source)) {
      expect made.any(one => overlap(one.span, piece.view))
    }
  }

  for left in outcome.left_out {
    expect left.original
      == if left.reason is :bad_span { none } else { source_of(pieces, left.view) }
  }
}

test "in any format, each fix is made whole, or left out with no trace" (
  signs: Signs,
  parts: List<Part>,
  guesses: List<Guess>,
) {
  original = readable(parts)
  document = Document(original, signs.format())
  fixes = guesses.first_items(12).map(guess => guess.fix_for(document.view()))
  outcome = document.apply_fixes(fixes)
  made = expect_sifted(view_of(placed(original, signs)), fixes, outcome, together => {
    document.apply_fixes(together).left_out.is_empty()
  })

  expect_no_harm(original, signs, made, outcome)
  expect document.apply_fixes(made) == Outcome { ..outcome, left_out: [] }
}

test "in any format, a fix of the whole view is made just as that edit is" (
  signs: Signs,
  parts: List<Part>,
  strokes: List<Keystrokes<Part>>,
) {
  document = Document(readable(parts), signs.format())
  edited = edited_by(document.view(), strokes.first_items(4))
  outcome = document.apply_fixes([fix(0, document.view().size, edited)])
  update = document.apply(edited) catch _ {
    expect outcome.left_out.size == 1 and outcome.edits.is_empty()
    return
  }

  expect outcome.edits == update.edits and outcome.left_out.is_empty()
}

// Whether fixes work in this format is plain from their text, and may depend on far-off ones.
fn is_balanced(text: Str) -> Bool {
  text.count("$") == text.count("%") and not text.contains("aa")
}

fn split_balanced(text: Str) -> List<Piece> {
  if is_balanced(text) { [:shown(text)] } else { [] }
}

type Typed = Part where it is :dollar | :percent | :a | :dot

test "a fix is only left out if it fails after the earlier ones that are made" (
  guesses: List<(u8, u8, Typed?)>,
) {
  view = "a.$.a.%.a.é.$.a.%"
  fixes = guesses.map(((at, removed, typed)) => {
    Guess {
      at,
      removed: removed % 3,
      typed: if typed is some(sign) { [sign] } else { [] },
    }.fix_for(view)
  })

  outcome = Document(view, Format { split: split_balanced, escape: unescaped }).apply_fixes(fixes)
  _ = expect_sifted(view, fixes, outcome, together => is_balanced(with_fixes(view, together)))
  expect outcome.text == outcome.view and is_balanced(outcome.text)
}

test "a fix that runs from a decoded piece into a locked one is judged with the fixes before it" {
  dots = Sign { meaning: :decoded(:dots), then: :locked(:dots) }
  document = Document("a$", Signs { dollar: dots, percent: dots, section: dots }.format())
  expect document.apply_fixes([fix(3, 5, "")]).left_out[0].reason == :locked

  outcome = document.apply_fixes([fix(0, 1, "!"), fix(2, 2, ".."), fix(3, 5, "")])
  expect outcome.text == "a$" and outcome.left_out.map(one => one.place) == [0]
}
