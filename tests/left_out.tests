// What a fix that's left out takes with it, so that it doesn't garble the text around it.
import ./partly { partly, reasons }

test "a stray space doesn't double a word" {
  outcome =
    partly("<p>It closed. we was late for teh bus.</p>", "It closed.  We were late for the bus.\n")
  expect outcome.text == "<p>It closed. we was late for the bus.</p>"
}

test "a stray space doesn't leave half of a new phrase" {
  outcome =
    partly("<p>It cost ten dollars at teh shop.</p>", "It cost twenty euros  at the shop.\n")
  expect outcome.text == "<p>It cost ten dollars at the shop.</p>"
}

test "a word that's left out takes its neighbors, as far as an unchanged word" {
  outcome = partly("<p>Meet at teh cafe by teh park.</p>", "Meet at the café by the park.\n")
  expect outcome.text == "<p>Meet at teh cafe by the park.</p>"
}

test "a lone space takes nothing with it" {
  outcome = partly("<p>We sell fish. Teh prise is low.</p>", "We sell fish.  The price is low.\n")
  expect outcome.text == "<p>We sell fish. The price is low.</p>"
  expect reasons(outcome) == [:changes_view]
}
