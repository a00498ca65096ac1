// Building a view from pieces.
import cleancopy { Document, Format, Misread, Piece }
import ../demo/simple_html

fn view(page: Str) -> Text { Document(page, simple_html.format).view() }

test view {
  "<h1>A</h1>\n<p>\n  b</p><p></p>"      => "A\nb\n\n"
  "<div>a<div>b</div></div>"             => "a\nb\n"
  ""                                     => ""
  "Fish &amp; <b>chips</b>"              => "Fish & chips"
  "one\n    two<br>three"                => "one two\nthree"
  "caf&eacute; <!-- <b> --><img src=a>é" => "café é"
  "a < b, AT&T<script>if (a<b) go()</script>" => "a < b, AT&T"
}

test "the demo's format finds where each tag and script ends" {
  expect view(`<a title="a > b">x</a>`) == "x"
  expect view("<SCRIPT>a</SCRIPT>b<script>c</script>") == "b"
  expect view("<script-box>a</script-box><p-icon></p-icon>") == "a"
}

test "a malformed original is refused where its pieces stop" {
  expect view("one <b two") fails Misread { at: 4 }
  expect "{Misread { at: 4 }}" == "the pieces don't match the original from byte 4"
}

fn one_and_two(_original: Str) -> List<Piece> { [:shown("one"), :hidden("two", :other)] }

test "the pieces have to spell out the original" {
  format = Format { ..simple_html.format, split: one_and_two }
  expect Document("onetwo", format).view() == "one"
  expect Document("onetwo!", format) fails Misread { at: 6 }
  expect Document("onetwa", format) fails Misread { at: 3 }
  expect Document("on", format) fails Misread { at: 0 }
}
