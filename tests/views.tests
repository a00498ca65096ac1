// Building a view from pieces.
import cleancopy { Document, Format, Misread, Piece }
import ../demo/simple_html

fn view(page: Str) -> Text { Document(page, simple_html.format).view() }

test view {
  "<h1>A</h1>\n<p>\n  b</p><p></p>"      => "A\nb\n\n"
  "<div>a<div>b</div></div>"             => "a\nb\n"
  ""                                     => ""
  "Fish &amp; <b>chips</b>"              => "Fish & chips"
  "one\n    two<br>three"                => "one two\nthree"
  "caf&eacute; <!-- <b> --><img src=a>é" => "café é"
  "a < b, AT&T<script>if (a<b) go()</script>" => "a < b, AT&T"
}

test "the demo's format finds where each tag and script ends" {
  expect view(`<a title="a > b">x</a>`) == "x"
  expect view("<SCRIPT>a</SCRIPT>b<script>c</script>") == "b"
  expect view("<script-box>a</script-box><p-icon></p-icon>") == "a"
}

test "a malformed original is refused where its pieces stop" {
  expect view("one <b two") fails Misread { at: 4 }
  expect "{Misread { at: 4 }}" == "the pieces don't match the original from byte 4"
}

fn one_and_two(_original: Str) -> List<Piece> { [:shown("one"), :hidden("two", :other)] }

test "the pieces have to spell out the original" {
  format = Format { ..simple_html.format, split: one_and_two }
  expect Document("onetwo", format).view() == "one"
  expect Document("onetwo!", format) fails Misread { at: 6 }
  expect Document("onetwa", format) fails Misread { at: 3 }
  expect Document("on", format) fails Misread { at: 0 }
}

table Element | name: Str    | is_code: Bool {
  link        | "a"          | false
  script      | "script"     | true
  style       | "style"      | true
  // These only start as a name that the format knows does.
  custom      | "script-box" | false
  icon        | "p-icon"     | false
}

table Attribute | source: Str {
  flag          | " hidden"
  unquoted      | " id=it's"
  double_quoted | ` title="it's > </script>"`
  single_quoted | ` title = '">'`
}

data Tagged { element: Element, attributes: List<Attribute>, is_upper: Bool, has_space: Bool }

test "the demo's format shows a page's text, however its tags are written" (parts: List<Tagged>) {
  var page = "", expected = ""
  for index, Tagged { element, attributes, is_upper, has_space } in parts {
    name: Text = if is_upper { element.name.upper_ascii() } else { element.name }
    space = if has_space { " " } else { "" }
    content = if element.is_code { "a<b; '</{name}s>'" } else { "in{index}," }
    page.add("<{name}{attributes.map(attribute => attribute.source).join("")}{space}>")
    page.add("{content}</{name}{space}>after{index},")
    expected.add(if element.is_code { "after{index}," } else { "in{index},after{index}," })
  }

  expect view(page) == expected
}
