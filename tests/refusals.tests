// Edits that are refused because the updated original wouldn't read back as it should.
import cleancopy { Format, Piece, Refusal }
import ../demo/simple_html
import ./formats { in_html, refusal_in_html, span, stars, updated }

test "a deletion can't make a tag out of text" {
  expect in_html("a < b > c", "a <b > c") fails Refusal { reason: :changes_markup, .. }
  expect in_html("a < b", "a <b") fails Refusal { reason: :unreadable, .. }
}

test "an insertion can't make an escape out of text" {
  expect in_html("R&D", "R&amp;D") fails Refusal { reason: :changes_view, .. }
}

test "spaces that the format would collapse are refused" {
  expect in_html("a b", "a  b") fails Refusal { reason: :changes_view, .. }
}

test "a deletion can't fuse a pair of marks into another one" {
  expect updated("a *b* c", stars, "a  c") fails Refusal { reason: :changes_markup, .. }
}

fn unescaped(text: Str, _before: Str) -> Text? { text }
fn in_bold(text: Str, _before: Str) -> Text? { "<b>{text}" }

test "a faulty escape function can't add markup" {
  careless = Format { ..simple_html.format, escape: unescaped }
  expect updated("a", careless, "a<i>") fails Refusal { reason: :changes_markup, .. }
  adding = Format { ..simple_html.format, escape: in_bold }
  expect updated("a", adding, "ab") fails Refusal { reason: :changes_markup, .. }
}

test "a refusal says where the change is" {
  refusal = refusal_in_html("<i>a</i> < b > c", "a <b > c")
  expect refusal.view == span(3, 4) and refusal.edited == span(3, 3)
  expect refusal.original == span(10, 11)
  expect "{refusal}"
    == "can't make the change at byte 3 of the edited view: the result would have different markup"
}

test "paragraphs can't be joined, since their tags are locked" {
  expect refusal_in_html("<p>a</p><p>b</p>", "a b\n")
    == Refusal { reason: :locked, view: span(1, 2), edited: span(1, 2), original: span(4, 8) }
}

fn greeting(letter: Str) -> List<Piece> {
  (before, after) = letter.cut_text("$name")
  rest = after else return [:shown(letter)]
  [:shown(before), :locked("$name", "Ann"), :shown(rest)]
}

test "a placeholder can be written around, but not changed" {
  format = Format { split: greeting, escape: unescaped }
  expect updated("$name!", format, "Dear Ann!") == "Dear $name!"
  expect updated("$name!", format, "Ann, hello!") == "$name, hello!"
  expect updated("$name!", format, each("!", "Aun!", "An-n!")) fails Refusal { reason: :locked, .. }
}

test "the change that's blamed is the one at fault, among many" {
  page = "teh ".repeat(20) + "a < b> " + "teh ".repeat(11)
  refusal = refusal_in_html(page, "the ".repeat(20) + "a <b> " + "the ".repeat(11))
  expect refusal.reason == :changes_markup and refusal.view == span(83, 84)
}

test "of two faulty changes, the first is blamed, with its own reason" {
  refusal = refusal_in_html("<p>a b c</p><p>d</p>", "a  b c d\n")
  expect refusal.reason == :changes_view and refusal.edited == span(2, 3)
}
