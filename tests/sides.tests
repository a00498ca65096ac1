// Which side of a hidden piece new text goes on.
import cleancopy { Format, Piece }
import ../demo/simple_html
import ./helpers/calls { all_made, by_each_call, fix, in_html, updated }
import ./helpers/formats { quoted }

test "letters that extend a word stay with it" {
  expect in_html("a <b>cat</b>.", "a cats.") == "a <b>cats</b>."
  expect in_html("an <b>do</b>", "an undo") == "an <b>undo</b>"
  expect in_html("<b><i>café</i></b>", "cafés") == "<b><i>cafés</i></b>"
  expect in_html("<b>H</b>llo", "Hello") == "<b>H</b>ello"
}

test "new words and punctuation go outside inline tags" {
  expect in_html("see <a>this</a>", "see this.") == "see <a>this</a>."
  expect in_html("<b><i>dog</i></b>", "big dog") == "big <b><i>dog</i></b>"
  expect in_html("<b>a</b><i>lot</i>", "a lot") == "<b>a</b> <i>lot</i>"
  expect in_html("<i>x <b>a</b>b</i>", "x a-b") == "<i>x <b>a</b>-b</i>"
  expect in_html("<b>中</b>文", "中国文") == "<b>中</b>国文"
}

test "one insertion can extend a word and add more" {
  expect in_html("<b>cat</b>", "cats and dogs") == "<b>cats</b> and dogs"
  expect in_html("<b>do</b>", "please undo") == "please <b>undo</b>"
}

test "new text stays inside its block" {
  expect in_html("<body><p><b>hi</b></p></body>", "Oh, hi\n") == "<body><p>Oh, <b>hi</b></p></body>"
  expect in_html("<p>a</p><p><b>hi</b></p>", "a\nhi!\n") == "<p>a</p><p><b>hi</b>!</p>"
  expect in_html("<div><div></div></div><p>b</p>", "a b\n") == "<div><div></div></div><p>a b</p>"
  expect updated(`"a"`, quoted, "a!") == `"a!"`
}

test "a line that's added after the last block is outside it" {
  expect in_html("<p>a</p>", "a\nb\n") == "<p>a</p>b<br>"
}

test "text with no neighbor goes in the innermost block" {
  expect updated(`""`, quoted, "a") == `"a"`
  expect in_html("<p>a</p><ul><li></li></ul>", "a\nb\n") == "<p>a</p><ul><li>b</li></ul>"
}

fn split_cells(row: Str) -> List<Piece> {
  var pieces = List<Piece>()
  for cell in row.split_inclusive(']') {
    text = cell.trim_prefix("[").trim_suffix("]")
    pieces.append([:hidden("[", :block_start), :shown(text), :hidden("]", :block_end)])
  }

  pieces
}

test "between two blocks, text goes with the one that it's spaced for" {
  cells = Format { ..simple_html.format, split: split_cells }
  expect updated("[One.][Two.]", cells, "One. More.Two.") == "[One. More.][Two.]"
  expect updated("[One.][Two.]", cells, "One.Oh, Two.") == "[One.][Oh, Two.]"
}

test "a piece with no inside doesn't come between text and its neighbor" {
  expect in_html("a<!-- -->", "a!") == "a!<!-- -->"
  expect in_html("<!-- -->a", "(a") == "<!-- -->(a"
}

test "a replacement takes the place of what it replaces" {
  expect in_html("un<b>believ</b>able", "UNBELIEVABLE") == "UN<b>BELIEV</b>ABLE"
  expect in_html("(<a>here</a>", "manual") == "<a>manual</a>"
}

test "a letter with a separate accent still ends a word" {
  expect in_html("<b>cafe\u{301}</b>", "cafe\u{301}s") == "<b>cafe\u{301}s</b>"
}

test "a new sentence stays out of a link that starts with the same word" {
  expect by_each_call(
    `<p><a href="r.pdf">The report</a> is out.</p>`,
    "The vote is on Friday.\nThe report is out.\n",
  ) == `<p>The vote is on Friday.<br><a href="r.pdf">The report</a> is out.</p>`
}

test "new words only go in a link if they have to" {
  page = `<p>Read <a href="r.pdf">the report</a> today.</p>`
  expect by_each_call(page, "Read the minutes and the report today.\n")
    == `<p>Read the minutes and <a href="r.pdf">the report</a> today.</p>`
  expect by_each_call(page, "Read the annual report today.\n")
    == `<p>Read <a href="r.pdf">the annual report</a> today.</p>`
}

test "they stay out at its end, and at both ends at once" {
  expect by_each_call("Teh <a>new plan</a> x", "The new plan or old plan y")
    == "The <a>new plan</a> or old plan y"
  expect by_each_call("<a>It is out.</a>", "It is red.\nIt is out.\nWe are out.")
    == "It is red.<br><a>It is out.</a><br>We are out."
}

test "they stay out of it if it has a change of its own, or is inside other tags" {
  expect by_each_call("<a>the big reprot</a>", "the map and the big report")
    == "the map and <a>the big report</a>"
  expect by_each_call("<b>See <a>the plan</a> now</b>", "See the map and the plan now")
    == "<b>See the map and <a>the plan</a> now</b>"
}

test "they don't go in the middle of a word, or outside the span of their fix" {
  expect by_each_call("un<b>do it</b>", "undo that and undo it") == "un<b>do that and undo it</b>"
  expect all_made("<a>the plan</a>", [fix(4, 4, "map and the ")]) == "<a>the map and the plan</a>"
  expect all_made("<a>the plan</a>", [fix(0, 4, "the map and the ")])
    == "the map and <a>the plan</a>"
}
