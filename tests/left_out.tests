// What a fix that's left out takes with it, so that it doesn't garble the text around it.
import cleancopy { Document, Format, LeftOut, Piece, Reason }
import ./helpers/calls { partly, reasons, span }
import ./helpers/formats { escape_plainly }

test "a stray space doesn't double a word" {
  outcome =
    partly("<p>It closed. we was late for teh bus.</p>", "It closed.  We were late for the bus.\n")
  expect outcome.text == "<p>It closed. we was late for the bus.</p>"
}

test "a stray space doesn't leave half of a new phrase" {
  outcome =
    partly("<p>It cost ten dollars at teh shop.</p>", "It cost twenty euros  at the shop.\n")
  expect outcome.text == "<p>It cost ten dollars at the shop.</p>"
}

test "a word that's left out takes its neighbors, as far as an unchanged word" {
  outcome = partly("<p>Meet at teh cafe by teh park.</p>", "Meet at the café by the park.\n")
  expect outcome.text == "<p>Meet at teh cafe by the park.</p>"
  expect outcome.left_out == [
    LeftOut { reason: :taken_along, view: span(9, 11), original: span(12, 14), place: span(9, 11) },
    LeftOut {
      reason: :cannot_escape,
      view: span(15, 16),
      original: span(18, 19),
      place: span(15, 17),
    },
  ]
}

test "it takes the signs beside it too, and the words past a hyphen" {
  expect partly("teh-cafe", "the-café").text == "teh-cafe"
  expect partly("teh-big-cafe", "the-big-café").text == "the-big-cafe"
  expect partly("a b cafe teh c, teh", "a b, café; the c the").text == "a b cafe teh c the"
}

test "what's left of a changed word isn't an unchanged word" {
  expect partly("cafe dont teh", "café don't the").text == "cafe dont teh"
  expect partly("cafe we'll teh", "café We'll the").text == "cafe we'll teh"
  expect partly("teh alot", "the a  lot").text == "teh alot"
  expect partly("cafe we'll teh", "café we'll the").text == "cafe we'll the"
  expect partly("cafe猫teh", "café猫the").text == "cafe猫the"
}

test "it takes nothing from another line" {
  expect partly("teh<br>cafe<br>teh", "the\ncafé\nthe").text == "the<br>cafe<br>the"
  expect partly("Dogs must wait<br>le cafe", "Le café").text == "le cafe"
}

test "each neighbor that has a fault of its own keeps that reason" {
  outcome = partly("cafe teh ete", "café the été")
  expect reasons(outcome) == [:cannot_escape, :taken_along, :cannot_escape]
}

test "a line break that's taken along may be half of a move" {
  outcome = partly("a cafe b c d e<br>f g h", "a café\nb c d e f g h")
  expect outcome.edits.is_empty()
  expect reasons(outcome) == [:cannot_escape, :taken_along, :may_be_move]
}

test "a fix that's untried after ten failures takes its neighbors too" {
  (reply, spaced) = ("<p>Yes, sir.</p>", "Yes,  sir.\n")
  (last, fixed) =
    ("<p>We thnak alot of you for teh help.</p>", "We thank a lot of you for the help.\n")

  ten = partly(reply.repeat(10) + last, spaced.repeat(10) + fixed)
  expect ten.text == reply.repeat(10) + last.replace("teh", "the")
  expect reasons(ten) == List.filled(10, Reason.changes_view) + [Reason.taken_along, Reason.untried]

  nine = partly(reply.repeat(9) + last, spaced.repeat(9) + fixed)
  expect nine.text == reply.repeat(9) + "<p>We thank a lot of you for the help.</p>"
  expect reasons(nine) == List.filled(9, Reason.changes_view)
}

test "a lone space takes nothing with it" {
  outcome = partly("<p>We sell fish. Teh prise is low.</p>", "We sell fish.  The price is low.\n")
  expect outcome.text == "<p>We sell fish. The price is low.</p>"
  expect reasons(outcome) == [:changes_view]
}

test "a paragraph that can't be deleted isn't overwritten" {
  page = "<p>Come in by teh gate.</p><p>Dogs must wait in the yard.</p><p>We close at six.</p>"
  expect partly(page, "Come in by the gate.\nWe close at six.\n").text == page
}

test "nor is it cut short" {
  page = "<p>We open on Mondy.</p><p>Dogs are not allowed in the shop.</p><p>Teh end.</p>"
  expect partly(page, "We open on Monday.\nThe end.\n").text == page.replace("Mondy", "Monday")
}

test "whole lines take nothing with them" {
  outcome =
    partly("<p>Dogs must wait outside.</p><p>Teh shop is small.</p>", "The shop is small.\n")
  expect outcome.text == "<p>Dogs must wait outside.</p><p>The shop is small.</p>"
  expect outcome.left_out.map(one => (one.reason, one.view)) == [(Reason.locked, span(0, 24))]
}

test "a paragraph isn't overwritten past a word that it has in common with the next" {
  page = "<p>Go by teh odl gate.</p><p>Dogs wait in the big old yard.</p>"
  expect partly(page, "Go by the old gate.\n").text == page
}

test "a word with a line break takes the changes in its own lines, and no others" {
  page = "<p>Teh one.</p><p>Teh two is big.</p><p>It is teh three.</p><p>Teh four.</p>"
  outcome = partly(page, "The one.\nThe two is big and is the three.\nThe four.\n")
  expect outcome.view == "The one.\nTeh two is big.\nIt is teh three.\nThe four.\n"
  expect reasons(outcome) == [:taken_along, :locked, :taken_along]
}

test "it does so if it's only left out as half of a move" {
  page = "<p>a b</p><p>c d</p><p>Keep this</p><p>teh e f g</p>"
  outcome = partly(page, "a b c d\nKeep this\nthe e f\nand\nso g\n")
  expect outcome.text == page and reasons(outcome) == [:locked, :taken_along, :may_be_move]
}

test "its lines run on past a lone line break, but end once they have in both views" {
  outcome =
    partly("<p>a b.</p><p>It c d</p><p>e teh f g h teh</p>", "a b and c d e the f g\nh the\n")
  expect outcome.view == "a b.\nIt c d\ne teh f g h the\n"
}

test "a lone line break takes nothing with it" {
  outcome = partly("<p>It is teh</p><p>odl one</p>", "It is the old one\n")
  expect outcome.text == "<p>It is the</p><p>old one</p>" and reasons(outcome) == [:locked]
}

test "one that joins two words takes only their neighbors" {
  outcome =
    partly("<p>Teh big odl menu</p><p>We sell teh fish</p>", "The big old menuWe sell the fish\n")
  expect outcome.view == "The big odl menu\nWe sell the fish\n"
}

fn split_plainly(text: Str) -> List<Piece> { [:shown(text)] }

test "whole lines take nothing at the end of the text, where their line break comes first" {
  line_break = each("\n", "\r\n")
  document = Document("a teh", Format { split: split_plainly, escape: escape_plainly })
  expect document.apply_partly("a the{line_break}Le café").text == "a the"
}

// README.md gives these limits.
test "a paragraph can still be changed where the guess is wrong" {
  // It's taken to be the second paragraph that was deleted.
  alike =
    partly("<p>Dogs wait in the yard.</p><p>Cats wait ni teh yard.</p>", "Cats wait in the yard.\n")
  expect alike.view == "Cats wait in the yard.\nCats wait ni teh yard.\n"

  // The deletion is taken for a join, and then the deletion of some words.
  joined = partly("<p>Go to teh the.</p><p>The dogs wait.</p>", "Go to the the.\n")
  expect joined.view == "Go to the.\nthe.\n"

  // A paragraph that moves into another has no line break there.
  doubled = partly("<p>Dogs wait.</p><p>We close at six.</p>", "We close at six. Dogs wait.\n")
  expect doubled.view == "Dogs wait.\nWe close at six. Dogs wait.\n"
}

// README.md gives this limit too.
test "a word that's in both the old phrase and the new one counts as unchanged" {
  expect partly("a red green hat", "a green café hat").text == "a green hat"
}
