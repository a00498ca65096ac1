// A line that moves to its neighbor's place, and is edited a little too.
import cleancopy { Refusal }
import ./helpers/calls { by_each_call, in_html, partly, reasons }

const edited =
  "Welcome to this meeting of all our members.\nPlease read the annual report before you vote.\n"

test "a paragraph that moves is refused or left out, even with a typo fixed or a swap" {
  words = each(`teh annual <a href="r.pdf">report</a>`, `the <a href="r.pdf">report</a> annual`)
  page = "<p>Please read {words} before you vote.</p><p>The hall opens at nine.</p>"
  expect in_html(page, edited) fails Refusal { reason: :locked, .. }

  outcome = partly(page, edited)
  expect outcome.text
    == `<p>Please read the annual <a href="r.pdf">report</a> before you vote.</p>`
      + "<p>The hall opens at nine.</p>"
  expect reasons(outcome) == [:may_be_move, :locked]
}

test "a line that can move keeps its tags, even on a word that's replaced" {
  expect by_each_call("<a>Kindly</a> read it all.<br>Go.", "Hi there.\nPlease read it all.")
    == "Hi there.<br><a>Please</a> read it all."
  expect by_each_call(
    "Go.<br>Read <a>it</a> all now.<br>Then come and <a>vote</a>.",
    "Read all it now.\nThen come and go.\nThank you.",
  ) == "Read all <a>it</a> now.<br>Then come and <a>go</a>.<br>Thank you."
}

test "a line that gains a word can move past a line break, but not past a paragraph's end" {
  page = "<p>Please read the <a>report</a> today.<br>Doors open at nine.</p>"
  moved = "Welcome to our meeting.\nPlease read the annual report today.\n"
  expect by_each_call(page, moved)
    == "<p>Welcome to our meeting.<br>Please read the annual <a>report</a> today.</p>"

  paragraphs = page.replace("<br>", "</p><p>")
  expect in_html(paragraphs, moved) fails Refusal { reason: :locked, .. }

  outcome = partly(paragraphs, moved)
  expect outcome.text == paragraphs.replace("<a>", "annual <a>")
  expect reasons(outcome) == [:may_be_move, :locked]
}

test "a new line doesn't take the tags of a word that it shares with its neighbor" {
  expect by_each_call("<a>Ann</a> left.", "Ann came.\nAnn left.") == "Ann came.<br><a>Ann</a> left."
  expect by_each_call("Teh <a>end</a>.", "The end.\nA real end.")
    == "The <a>end</a>.<br>A real end."
}

// README.md gives this limit.
test "a line that moves with more of an edit is taken as rewritten" {
  expect in_html(
    "<p>Raed teh <a>report</a> today</p><p>We open at nine</p>",
    "Hi to all here\nRead the report today\n",
  ) == "<p>Hi to <a>all</a> here</p><p>Read the report today</p>"
}

test "no line has moved if each place keeps most of its words" {
  expect by_each_call(
    "<td>Room <b>1</b> opens at nine</td><td>Room <b>2</b> opens at ten</td>",
    "Room 2 opens at nine\nRoom 3 opens at ten\n",
  ) == "<td>Room <b>2</b> opens at nine</td><td>Room <b>3</b> opens at ten</td>"
}
