fn replacing(start: Size, end: Size, text: Str) -> Edit { Edit { span: Span { start, end }, text } }

test splice {
  "abc", []                  => "abc"
  "", [replacing(0, 0, "x")] => "x"
  "abc", [replacing(0, 1, ""), replacing(1, 1, "x"), replacing(2, 3, "yz")] => "xbyz"
}
