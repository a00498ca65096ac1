// What a fix that's left out takes with it, so that it doesn't garble the text around it.
import cleancopy { LeftOut, Reason }
import ./formats { span }
import ./partly { partly, reasons }

test "a stray space doesn't double a word" {
  outcome =
    partly("<p>It closed. we was late for teh bus.</p>", "It closed.  We were late for the bus.\n")
  expect outcome.text == "<p>It closed. we was late for the bus.</p>"
}

test "a stray space doesn't leave half of a new phrase" {
  outcome =
    partly("<p>It cost ten dollars at teh shop.</p>", "It cost twenty euros  at the shop.\n")
  expect outcome.text == "<p>It cost ten dollars at the shop.</p>"
}

test "a word that's left out takes its neighbors, as far as an unchanged word" {
  outcome = partly("<p>Meet at teh cafe by teh park.</p>", "Meet at the café by the park.\n")
  expect outcome.text == "<p>Meet at teh cafe by the park.</p>"
  expect outcome.left_out == [
    LeftOut { reason: :taken_along, view: span(9, 11), original: span(12, 14), place: span(9, 11) },
    LeftOut {
      reason: :cannot_escape,
      view: span(15, 16),
      original: span(18, 19),
      place: span(15, 17),
    },
  ]
}

test "it takes the signs beside it too, and the words past a hyphen" {
  expect partly("teh-cafe", "the-café").text == "teh-cafe"
  expect partly("teh-big-cafe", "the-big-café").text == "the-big-cafe"
  expect partly("a b cafe teh c, teh", "a b, café; the c the").text == "a b cafe teh c the"
}

test "what's left of a changed word isn't an unchanged word" {
  expect partly("cafe dont teh", "café don't the").text == "cafe dont teh"
  expect partly("cafe we'll teh", "café We'll the").text == "cafe we'll teh"
  expect partly("teh alot", "the a  lot").text == "teh alot"
  expect partly("cafe we'll teh", "café we'll the").text == "cafe we'll the"
  expect partly("cafe猫teh", "café猫the").text == "cafe猫the"
}

test "it takes nothing from another line" {
  expect partly("teh<br>cafe<br>teh", "the\ncafé\nthe").text == "the<br>cafe<br>the"
  expect partly("Dogs must wait<br>le cafe", "Le café").text == "le cafe"
}

test "each neighbor that has a fault of its own keeps that reason" {
  outcome = partly("cafe teh ete", "café the été")
  expect reasons(outcome) == [:cannot_escape, :taken_along, :cannot_escape]
}

test "a line break that's taken along may be half of a move" {
  outcome = partly("a cafe b c d e<br>f g h", "a café\nb c d e f g h")
  expect outcome.edits.is_empty()
  expect reasons(outcome) == [:cannot_escape, :taken_along, :may_be_move]
}

test "a lone space takes nothing with it" {
  outcome = partly("<p>We sell fish. Teh prise is low.</p>", "We sell fish.  The price is low.\n")
  expect outcome.text == "<p>We sell fish. The price is low.</p>"
  expect reasons(outcome) == [:changes_view]
}

test "a paragraph that can't be deleted isn't overwritten" {
  page = "<p>Come in by teh gate.</p><p>Dogs must wait in the yard.</p><p>We close at six.</p>"
  expect partly(page, "Come in by the gate.\nWe close at six.\n").text == page
}

test "nor is it cut short" {
  page = "<p>We open on Mondy.</p><p>Dogs are not allowed in the shop.</p><p>Teh end.</p>"
  expect partly(page, "We open on Monday.\nThe end.\n").text == page.replace("Mondy", "Monday")
}

test "whole lines take nothing with them" {
  outcome =
    partly("<p>Dogs must wait outside.</p><p>Teh shop is small.</p>", "The shop is small.\n")
  expect outcome.text == "<p>Dogs must wait outside.</p><p>The shop is small.</p>"
  expect outcome.left_out.map(one => (one.reason, one.view)) == [(Reason.locked, span(0, 24))]
}

test "a paragraph isn't overwritten past a word that it has in common with the next" {
  page = "<p>Go by teh odl gate.</p><p>Dogs wait in the big old yard.</p>"
  expect partly(page, "Go by the old gate.\n").text == page
}
