// Making as much of an edited view as can be made.
import cleancopy { Document, Format, LeftOut, Outcome, Piece }
import ../demo/simple_html
import ./helpers/calls { partly, reasons, span }
import ./helpers/formats { unescaped }

test "an edit that works is made whole" {
  outcome = partly("<p>Teh <b>cat</b></p>", "The cats\n")
  expect outcome.text == "<p>The <b>cats</b></p>"
  expect outcome.view == "The cats\n" and outcome.left_out.is_empty()
  expect partly("a  b", "a b") == Outcome { text: "a  b", edits: [], view: "a b", left_out: [] }
}

test "the good changes are made, and the others are listed in order" {
  outcome = partly(
    "<h1>Teh menu</h1><p>We sell fish.</p><p>Teh end</p>",
    "The menu\nWe sell  fish.\nThe end",
  )
  expect outcome.text == "<h1>The menu</h1><p>We sell fish.</p><p>The end</p>"
  expect outcome.view == "The menu\nWe sell fish.\nThe end\n"
  expect outcome.left_out == [
    LeftOut {
      reason: :changes_view,
      view: span(17, 17),
      original: span(28, 28),
      place: span(17, 18),
    },
    LeftOut { reason: :locked, view: span(30, 31), original: span(47, 51), place: span(31, 31) },
  ]
}

test "no word is half corrected" {
  outcome = partly("<p><b>f</b>iancee of teh king</p>", "Fiancée of the king\n")
  expect outcome.text == "<p><b>f</b>iancee of the king</p>"
  expect outcome.left_out == [
    LeftOut { reason: :cannot_escape, view: span(0, 6), original: span(6, 16), place: span(0, 7) },
  ]
}

test "nor is a word that's split or joined, or has an apostrophe or a soft hyphen" {
  (word, edited) = each(
    ("<b>a</b>lacarte", "A lacarté"),
    ("<b>f</b>ian cee", "Fiancée"),
    ("<b>x</b>protege", "protegeé"),
    ("<b>d</b>'ete", "D'été"),
    ("<b>f</b>ian&shy;cee", "Fian\u{ad}cée"),
  )

  outcome = partly("{word} of teh", "{edited} of the")
  expect outcome.text == "{word} of the" and reasons(outcome) == [:cannot_escape]
}

test "a word is corrected even if a space or a sign right beside it is left out" {
  expect partly("Teh cat", "The  cat").text == "The cat"
  expect partly("<p>a teh</p>", "a the").text == "<p>a the</p>"
  expect partly(`a "<b>teh</b>`, "a “the").text == `a "<b>the</b>`
}

test "neither half of a paragraph's move is made" {
  page = `<p>Read <a href="/t">our terms</a> before you buy.</p>`
    + `<p>Write to <a href="/m">the shop</a> with any question.</p><p>That is teh end.</p>`
  outcome = partly(
    page,
    "Write to the shop with any question.\nRead our terms before you buy.\nThat is the end.\n",
  )
  expect outcome.text == page.replace("teh", "the")
  expect reasons(outcome) == [:locked, :may_be_move]
}

test "line breaks come and go if none of them is left out" {
  outcome = partly("a b<br>c d e f g", "a b c  d e f\ng")
  expect outcome.text == "a b c d e f<br>g" and reasons(outcome) == [:changes_view]
}

test "a line break that's left out for any reason takes the earlier and later ones with it" {
  outcome = partly("a b teh c d e f<br>g", "a\nb the c\né d e f g")
  expect outcome.text == "a b teh c d e f<br>g"
  expect reasons(outcome) == [:may_be_move, :taken_along, :cannot_escape, :may_be_move]
}

test "each line break that's locked is listed as that" {
  expect reasons(partly("<p>a</p><p>b</p><p>c</p>", "a b c\n")) == [:locked, :locked]
}

// No line may be longer than eight bytes.
fn split_narrow(text: Str) -> List<Piece> {
  if text.lines().all(line => line.size <= 8) { [:shown(text)] } else { [] }
}

test "a fix that only works after a line break is left out when that is" {
  document = Document("a b c\nd e\nf g h i", Format { split: split_narrow, escape: unescaped })
  outcome = document.apply_partly("a\nb cccccc\nD e f g h i")
  expect outcome.text == "a b c\nD e\nf g h i"
  expect reasons(outcome) == [:may_be_move, :unreadable, :unreadable]
}

// README.md gives this limit.
test "a move that takes no line break with it may be half made" {
  outcome = partly("caf&eacute; is a good word", "is a good word café")
  expect outcome.text == "is a good word" and reasons(outcome) == [:cannot_escape]

  // A paragraph's end that moves by a word or two is found as those words moving past it.
  shifted = partly("<p>a b</p><p>c</p>", "a\n b c\n")
  expect shifted.text == "<p>a</p><p>c</p>" and reasons(shifted) == [:changes_markup]
}
