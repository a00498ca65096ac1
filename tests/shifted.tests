// A line that moves to its neighbor's place, and is edited a little too.
import cleancopy { Refusal }
import ./fixes { by_each_call }
import ./formats { in_html }
import ./partly { partly, reasons }

const edited =
  "Welcome to this meeting of all our members.\nPlease read the annual report before you vote.\n"

test "a paragraph that moves is refused or left out, even with a typo fixed or a swap" {
  words = each(`teh annual <a href="r.pdf">report</a>`, `the <a href="r.pdf">report</a> annual`)
  page = "<p>Please read {words} before you vote.</p><p>The hall opens at nine.</p>"
  expect in_html(page, edited) fails Refusal { reason: :locked, .. }

  outcome = partly(page, edited)
  expect outcome.text
    == `<p>Please read the annual <a href="r.pdf">report</a> before you vote.</p>`
      + "<p>The hall opens at nine.</p>"
  expect reasons(outcome) == [:may_be_move, :locked]
}

test "no line has moved if each place keeps most of its words" {
  expect by_each_call(
    "<td>Room <b>1</b> opens at nine</td><td>Room <b>2</b> opens at ten</td>",
    "Room 2 opens at nine\nRoom 3 opens at ten\n",
  ) == "<td>Room <b>2</b> opens at nine</td><td>Room <b>3</b> opens at ten</td>"
}
