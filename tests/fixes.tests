// Making those of a list of fixes that can be made.
import cleancopy { Document, Fix, Format, LeftOut, Outcome, Reason }
import ../demo/simple_html
import ./helpers/calls { all_made, fix, span }
import ./helpers/formats { greeting, quoted, unescaped }

fn fixed(page: Str, fixes: [Fix]) -> Outcome<Size> {
  Document(page, simple_html.format).apply_fixes(fixes)
}

fn places_and_reasons(outcome: Outcome<Size>) -> List<(Size, Reason)> {
  outcome.left_out.map(one => (one.place, one.reason))
}

test "each fix stays in its own span, in whatever order they're listed" {
  outcome = fixed("<p><b>red</b> green</p>", [fix(4, 9, "blue"), fix(0, 3, "green")])
  expect outcome.text == "<p><b>green</b> blue</p>"
  expect outcome.view == "green blue\n" and outcome.left_out.is_empty()
}

test "a fix never slides to another copy of its text" {
  expect all_made("<p>the <b>the</b> end</p>", [fix(4, 8, "")]) == "<p>the <b></b>end</p>"
  expect all_made("<p>the <b>the</b> end</p>", [fix(0, 4, "")]) == "<p><b>the</b> end</p>"
  expect all_made("<b>a</b>-a", [fix(0, 2, ""), fix(3, 3, "-a")]) == "<b></b>a-a"
}

test "overlaps and bad spans are left out, and insertions at one point keep their order" {
  outcome = fixed("<p>teh caf&eacute;</p>", [
    fix(0, 9, "a bar"),
    fix(0, 3, "the"),
    fix(9, 9, "s"),
    fix(9, 9, "!"),
    fix(8, 9, "x"),
    fix(9, 40, "y"),
  ])

  expect outcome.text == "<p>the caf&eacute;s!</p>" and outcome.view == "the cafés!\n"
  expect outcome.left_out == [
    LeftOut { reason: :overlaps, view: span(0, 9), original: span(3, 18), place: 0 },
    LeftOut { reason: :bad_span, view: span(8, 9), original: none, place: 4 },
    LeftOut { reason: :bad_span, view: span(9, 40), original: none, place: 5 },
  ]
}

test "fixes that only work together are made together" {
  expect all_made("<p>a b c</p>", [fix(2, 3, ""), fix(3, 4, "")]) == "<p>a c</p>"
  expect fixed("<p>a b c</p>", [fix(2, 3, "")]) == Outcome {
    text: "<p>a b c</p>",
    edits: [],
    view: "a b c\n",
    left_out: [LeftOut { reason: :changes_view, view: span(2, 3), original: span(5, 6), place: 0 }],
  }
}

test "a fix is left out whole, and then isn't in another's way" {
  outcome = fixed("<p>Teh cat</p><p>sat</p>", [fix(0, 11, "The cat sat"), fix(4, 7, "dog")])
  expect outcome.text == "<p>Teh dog</p><p>sat</p>"
    and places_and_reasons(outcome) == [(0, :locked)]

  spaced = fixed("Teh cat", [fix(0, 7, "The  cat"), fix(4, 7, "dog")])
  expect spaced.text == "Teh dog" and places_and_reasons(spaced) == [(0, :changes_view)]
}

test "inside a fix's span, what's unchanged keeps its tags and escapes" {
  page = "<p>x</p><p>Teh <b>caf&eacute;</b>\n is</p><p>clossed</p>"
  expect all_made(page, [fix(2, 22, "The big cafés is\nclosed")])
    == "<p>x</p><p>The big <b>caf&eacute;s</b>\n is</p><p>closed</p>"
}

test "a fix that changes nothing is made with no edit, even in locked text" {
  outcome = fixed("<p>&#97;</p>b", [fix(0, 3, "a\nb"), fix(2, 3, "c"), fix(3, 3, "")])
  expect outcome.edits.is_empty() and places_and_reasons(outcome) == [(1, :overlaps)]
}

test "an insertion only overlaps a fix if it's strictly inside it" {
  outcome = fixed("ab", [fix(2, 2, ")"), fix(1, 1, "-"), fix(0, 2, "cd"), fix(0, 0, "(")])
  expect outcome.text == "(cd)" and places_and_reasons(outcome) == [(1, :overlaps)]
}

test "of two fixes with one span, the first in the list is made" {
  outcome = fixed("teh", [fix(0, 3, "the"), fix(0, 3, "ten")])
  expect outcome.text == "the" and places_and_reasons(outcome) == [(1, :overlaps)]
}

test "fixes inside one decoded piece rewrite the rest of it, unless they cancel out" {
  expect all_made(`"\e\e"`, [fix(0, 1, "a"), fix(2, 3, "b")], quoted) == `"a.b\e"`
  expect all_made(`"a\e"`, [fix(0, 1, "b"), fix(1, 2, ""), fix(3, 3, ".")], quoted) == `"b\e"`
}

test "a fix that's left out of a decoded piece is located at all of it, and leaves it alone" {
  outcome = Document(`"a\e"`, quoted).apply_fixes([fix(0, 1, "b"), fix(2, 3, "\t")])
  expect outcome.text == `"b\e"`
  expect outcome.left_out
    == [LeftOut { reason: :cannot_escape, view: span(2, 3), original: span(2, 4), place: 1 }]
}

test "a placeholder can be inside a fix, but can't be left different" {
  format = Format { split: greeting, escape: unescaped }
  expect all_made("Hi $name!", [fix(0, 7, "Dear Ann,")], format) == "Dear $name,"
  expect all_made("Hi $name!", [fix(4, 4, "n"), fix(5, 6, "")], format) == "Hi $name!"

  outcome = Document("Hi $name!", format)
    .apply_fixes([fix(0, 6, "Dear Ann"), fix(6, 7, "?"), fix(5, 5, "-")])
  expect outcome.text == "Dear $name?" and places_and_reasons(outcome) == [(2, :overlaps)]

  inside = Document("Hi $name!", format).apply_fixes([fix(5, 5, "-"), fix(6, 7, "?")])
  expect inside.text == "Hi $name?" and places_and_reasons(inside) == [(0, :locked)]
}

test "a span may be as far out as a Span can be" {
  far = Size.largest()
  outcome = fixed("ab", [fix(far, far, "x"), fix(0, far, ""), fix(3, 3, ""), fix(1, 2, "c")])
  expect outcome.text == "ac"
  expect places_and_reasons(outcome) == [(1, :bad_span), (2, :bad_span), (0, :bad_span)]
}

test "fixes that are left out with no search don't stop later ones like them" {
  joins: List<Fix> = List.filled_by(12, i => fix(2 * i + 1, 2 * i + 2, " "))
  expect fixed("<p>a</p>".repeat(11) + "b<br>c", joins).text.ends_with("</p>b c")

  swaps: List<Fix> = List.filled_by(12, i => fix(5 * i, 5 * i + 3, "b a"))
  expect fixed("<b>a</b> <i>b</i>, ".repeat(11) + "a b", swaps).text.ends_with(", b a")
}

test "fixes that work together are all made, however many like them would fail alone" {
  fixes: List<Fix> = List.filled_by(24, i => fix(2 * i - i % 2 + 2, 2 * i - i % 2 + 3, ""))
  expect all_made("a" + " b a".repeat(12), fixes) == "a" + " a".repeat(12)
}

test "no fixes give the original" {
  expect all_made("<p>a</p>", []) == "<p>a</p>" and all_made("", []) == ""
}

test "a line break that's left out doesn't hold back the caller's other ones" {
  outcome = fixed("<p>a b</p>", [fix(1, 2, "\n"), fix(3, 4, "")])
  expect outcome.text == "<p>a<br>b</p>" and places_and_reasons(outcome) == [(1, :locked)]
}
