// Edits that are refused because the updated original wouldn't read back as it should.
import cleancopy { Document, Format, Piece, Reason, Refusal }
import ../demo/simple_html
import ./helpers/calls { in_html, refusal_in_html, span, updated }
import ./helpers/formats { greeting, stars, unescaped }

test "a deletion can't make a tag out of text" {
  expect in_html("a < b > c", "a <b > c") fails Refusal { reason: :changes_markup, .. }
  expect in_html("a < b", "a <b") fails Refusal { reason: :unreadable, .. }
}

test "an insertion can't make an escape out of text" {
  expect in_html("R&D", "R&amp;D") fails Refusal { reason: :changes_view, .. }
}

test "spaces that the format would collapse are refused" {
  expect in_html("a b", "a  b") fails Refusal { reason: :changes_view, .. }
}

test "a deletion can't fuse a pair of stars into another one" {
  expect updated("a *b* c", stars, "a  c") fails Refusal { reason: :changes_markup, .. }
}

fn in_bold(text: Str, _before: Str) -> Text? { "<b>{text}" }

test "a faulty escape function can't add markup" {
  careless = Format { ..simple_html.format, escape: unescaped }
  expect updated("a", careless, "a<i>") fails Refusal { reason: :changes_markup, .. }
  adding = Format { ..simple_html.format, escape: in_bold }
  expect updated("a", adding, "ab") fails Refusal { reason: :changes_markup, .. }
}

test "a refusal says where the change is" {
  refusal = refusal_in_html("<i>a</i> < b > c", "a <b > c")
  expect refusal.view == span(3, 4) and refusal.edited == span(3, 3)
  expect refusal.original == span(10, 11)
  expect "{refusal}"
    == "can't make the change at byte 3 of the edited view: the result would have different markup"
}

test "paragraphs can't be joined, since their tags are locked" {
  expect refusal_in_html("<p>a</p><p>b</p>", "a b\n")
    == Refusal { reason: :locked, view: span(1, 2), edited: span(1, 2), original: span(4, 8) }
}

test "a placeholder can be written around, but not changed" {
  format = Format { split: greeting, escape: unescaped }
  expect updated("$name!", format, "Dear Ann!") == "Dear $name!"
  expect updated("$name!", format, "Ann, hello!") == "$name, hello!"
  expect updated("$name!", format, each("!", "Aun!", "An-n!")) fails Refusal { reason: :locked, .. }
}

test "the change that's blamed is the one at fault, among many" {
  page = "teh ".repeat(20) + "a < b> " + "teh ".repeat(11)
  refusal = refusal_in_html(page, "the ".repeat(20) + "a <b> " + "the ".repeat(11))
  expect refusal.reason == :changes_markup and refusal.view == span(83, 84)
}

test "of two faulty changes, the first is blamed, with its own reason" {
  refusal = refusal_in_html("<p>a b c</p><p>d</p>", "a  b c d\n")
  expect refusal.reason == :changes_view and refusal.edited == span(2, 3)
}

// What happens to one word of a page. The last four can't be carried back.
table Fate   | source: Str | text: Str | edited: Str | reason: Reason? {
  kept       | "&#116;eh"  | "teh"     | "teh"       | none
  respelled  | "&#116;eh"  | "teh"     | "the"       | none
  lengthened | "<b>a</b>"  | "a"       | "aaaa"      | none
  shortened  | "x&amp;y"   | "x&y"     | "xy"        | none
  joined     | "</p>"      | "\n"      | ""          | :locked
  tabbed     | "&#45;"     | "-"       | "\t"        | :cannot_escape
  tagged     | "< i>"      | "< i>"    | "<i>"       | :changes_markup
  spaced     | "&#45; "    | "- "      | "  "        | :changes_view
}

fn without_tabs(text: Str, before: Str) -> Text? {
  if text.has('\t') { none } else { simple_html.format.escape(text, before) }
}

// Each word is between two that stay the same, so it's plain where each change is.
test "among any changes, the first faulty one is blamed, in all three texts" (fates: List<Fate>) {
  var page = "", view = "", edited = "", expected: Refusal? = none
  for index, fate in fates {
    page.add("<i>&#233;</i>{index}[")
    view.add("é{index}[")
    edited.add("é{index}[")
    if expected is none and fate.reason is some(reason) {
      // One byte of the view is changed, and only `tagged` has anything before it.
      skipped = if fate is :tagged { 1 } else { 0 }
      (page_at, view_at, edited_at) =
        (page.size + skipped, view.size + skipped, edited.size + skipped)
      expected = Refusal {
        reason,
        view: span(view_at, view_at + 1),
        edited: span(edited_at, edited_at + 1 + fate.edited.size - fate.text.size),
        original: span(page_at, page_at + 1 + fate.source.size - fate.text.size),
      }
    }

    page.add("{fate.source}]z{index}\n  ")
    view.add("{fate.text}]z{index} ")
    edited.add("{fate.edited}]z{index} ")
  }

  document = Document(page, Format { ..simple_html.format, escape: without_tabs })
  expect document.view() == view
  _ = document.apply(edited) catch refusal {
    expect refusal == expected
    return
  }

  expect expected is none
}

fn is_balanced(text: Str) -> Bool { text.count("(") == text.count(")") }

fn split_balanced(text: Str) -> List<Piece> {
  if is_balanced(text) { [:shown(text)] } else { [] }
}

// A later bracket can make an earlier one good, so several changes may fit the rule.
test "the change that's blamed fails after those before it, which work" (are_opening: List<Bool>) {
  var original = "", edited = ""
  for index, is_opening in are_opening {
    original.add("w{index}-")
    edited.add(if is_opening { "w{index}(" } else { "w{index})" })
  }

  format = Format { split: split_balanced, escape: unescaped }
  _ = Document(original, format).apply(edited) catch Refusal(refusal) {
    expect refusal.reason == :unreadable and refusal.edited.size() == 1
    expect refusal.view == refusal.edited and refusal.original == refusal.edited
    expect is_balanced(edited[..refusal.edited.start])
    expect not is_balanced(edited[..refusal.edited.end])
    return
  }

  expect is_balanced(edited)
}
