// Carrying a change back, around hidden pieces and through decoded ones.
import cleancopy { Document, Edit, Format, Piece, Refusal, Span }
import ../demo/simple_html
import ./helpers/calls { in_html, span, updated }
import ./helpers/formats { quoted, unescaped }

test in_html {
  "", ""                                      => ""
  "", "new"                                   => "new"
  "a  <b>b</b>&#99;", "a bc"                  => "a  <b>b</b>&#99;"
  "Fish &#38;\n  <b>chps</b>", "Fish & chips" => "Fish &#38;\n  <b>chips</b>"
  "<i>one</i>", "two"                         => "<i>two</i>"
  "caf&eacute;", "cafe"                       => "cafe"
  "a b", "a <&> b"                            => "a &lt;&amp;> b"
  "<b>é</b>", "è"                             => "<b>è</b>"
}

test "deleting text leaves the hidden pieces that were in it" {
  expect in_html("a<b>b<i>c</i></b><!-- d -->e", "") == "<b><i></i></b><!-- d -->"
}

test "changing part of a decoded piece rewrites the rest of it" {
  expect updated(`"wait\e"`, quoted, "wait..") == `"wait.."`
  expect updated(`"a\eb"`, quoted, "a.-.-.b") == `"a.-.-.b"`
  expect updated(`"\e\e"`, quoted, "....-..") == `"\e.-.."`
}

fn split_indents(text: Str) -> List<Piece> {
  (before, after) = text.cut('>')
  rest = after else return [:shown(text)]
  [:shown(before), :decoded(">", "\n  ."), :shown(rest)]
}

test "a decoded piece is kept if the changes that were found inside it cancel out" {
  format = Format { split: split_indents, escape: unescaped }
  expect updated(" b> b", format, "\n  .b") == ">b"
}

test "the edits are small, and count bytes of the original" {
  update = Document("<p>&eacute; recive", simple_html.format).apply("é receive")
  expect update.edits == [Edit { span: span(15, 15), text: "e" }]
}

test "text that the format can't spell is refused" {
  expect updated(`"\"a b"`, quoted, "\"a\tb") fails Refusal {
    reason: :cannot_escape,
    view: Span { start: 2, end: 3 },
    edited: Span { start: 2, end: 3 },
    original: Span { start: 4, end: 5 },
  }
}

fn escape_by_context(text: Str, before: Str) -> Text? {
  text.replace("\"", if before.contains("<q>") { "&quot;" } else { "&#34;" })
}

test "the escape function sees what comes before its text" {
  format = Format { ..simple_html.format, escape: escape_by_context }
  expect updated("a<q>b</q>", format, "\"b") == "&#34;<q>b</q>"
  expect updated("a<q>b</q>", format, "a\"") == "a<q>&quot;</q>"
}

// Shows a line break after each `;`, and hides each `~` by decoding it to nothing.
fn split_statements(code: Str) -> List<Piece> {
  var pieces: List<Piece> = [:shown(""), :hidden("", :block_start), :locked("", "")]
  for at, byte in code.bytes {
    pieces.push(if byte == '~' { :decoded("~", "") } else { :shown(code[at..at + 1]) })
    if byte == ';' { pieces.push(:decoded("", "\n")) }
  }

  pieces
}

test "a piece may be empty in the original, the view or both" {
  format = Format { ..simple_html.format, split: split_statements }
  expect updated("a;b", format, "x;\nyb") == "x;yb"
  expect updated("a;~b", format, "") == "~"
  expect updated("a;b", format, "a;b") fails Refusal { reason: :changes_view, .. }
}

test "the README's first example" {
  expect in_html(
    "<h1>Teh caf&eacute;</h1><p>Our <i>cat</i> love it</p>",
    "The café\nOur cats love it\n",
  ) == "<h1>The caf&eacute;</h1><p>Our <i>cats</i> love it</p>"
}
