// Finding what changed, so that markup stays with its words.
import ./formats { in_html }

test "what lies between two changes is kept" {
  expect in_html("Teh <b>caf&eacute;</b>\n  is clossed", "The café is closed")
    == "The <b>caf&eacute;</b>\n  is closed"
}

test "each replaced word keeps its own markup and spacing" {
  expect in_html("<b>big</b>\n\t<i>dog</i>", "small cat") == "<b>small</b>\n\t<i>cat</i>"
  expect in_html("<a>click here</a> now", "read the manual now") == "<a>read the manual</a> now"
}

test "markup follows a word whose sentence is rewritten" {
  expect in_html("I think of <b>cats</b>", "cats are very nice") == "<b>cats</b> are very nice"
}

test "text without spaces is compared a character at a time" {
  expect in_html("我喜欢<b>猫</b>和狗", "他们喜欢猫和鱼") == "他们喜欢<b>猫</b>和鱼"
}

test "a grapheme is replaced whole" {
  expect in_html("<b>e</b> x", "e\u{301} x") == "<b>e\u{301}</b> x"
  expect in_html("<b>👩</b> x", "👩\u{200d}🚀 x") == "<b>👩\u{200d}🚀</b> x"
}

test "a respelled word keeps the escapes and tags inside it" {
  expect in_html("r&eacute;sum&eacute;", "Résumés") == "R&eacute;sum&eacute;s"
  expect in_html("un<b>beleiv</b>able", "Unbelievably") == "Un<b>believ</b>ably"
  expect in_html("<b>in</b> <i>to</i>", "Into") == "<b>In</b><i>to</i>"
}

test "a word keeps its tags when the punctuation around it changes too" {
  expect in_html(`"<b>teh</b>"`, "“the”") == "“<b>the</b>”"
  expect in_html("<b>Hello</b>, you", "Hi; you") == "<b>Hi</b>; you"
}

test "letters that match by chance don't pull a tag into a word" {
  expect in_html("<b>red</b> wine", "rose") == "<b>rose</b>"
  expect in_html("<b>dog</b>", "big cat") == "<b>big cat</b>"
}
