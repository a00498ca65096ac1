// Finding what changed, so that markup stays with its words.
import cleancopy { Refusal }
import random
import ./helpers/calls { in_html, refusal_in_html, updated }
import ./helpers/formats { stars }

test "what lies between two changes is kept" {
  expect in_html("Teh <b>caf&eacute;</b>\n  is clossed", "The café is closed")
    == "The <b>caf&eacute;</b>\n  is closed"
}

test "each replaced word keeps its own markup and spacing" {
  expect in_html("<b>big</b>\n\t<i>dog</i>", "small cat") == "<b>small</b>\n\t<i>cat</i>"
  expect in_html("<a>click here</a> now", "read the manual now") == "<a>read the manual</a> now"
}

test "markup follows a word whose sentence is rewritten" {
  expect in_html("I think of <b>cats</b>", "cats are very nice") == "<b>cats</b> are very nice"
}

test "text without spaces is compared a character at a time" {
  expect in_html("我喜欢<b>猫</b>和狗", "他们喜欢猫和鱼") == "他们喜欢<b>猫</b>和鱼"
}

test "a grapheme is replaced whole" {
  expect in_html("<b>e</b> x", "e\u{301} x") == "<b>e\u{301}</b> x"
  expect in_html("<b>👩</b> x", "👩\u{200d}🚀 x") == "<b>👩\u{200d}🚀</b> x"
}

test "a respelled word keeps the escapes and tags inside it" {
  expect in_html("r&eacute;sum&eacute;", "Résumés") == "R&eacute;sum&eacute;s"
  expect in_html("un<b>beleiv</b>able", "Unbelievably") == "Un<b>believ</b>ably"
  expect in_html("<b>in</b> <i>to</i>", "Into") == "<b>In</b><i>to</i>"
}

test "a word whose case changes isn't taken for another that already had that case" {
  expect in_html(
    "So the <a>cat</a> ran. The <b>dog</b> ran to the park",
    "So The Cat Ran. The Dog Ran To The Park",
  ) == "So The <a>Cat</a> Ran. The <b>Dog</b> Ran To The Park"
  expect in_html(
    "Take a <a>map</a>. A bus is a way. A car too",
    "TAKE A MAP. A BUS IS A WAY. A CAR TOO",
  ) == "TAKE A <a>MAP</a>. A BUS IS A WAY. A CAR TOO"
}

test "a word that's still there isn't taken for a deleted one in another case" {
  expect in_html("The <b>the</b> cat", "the cat") == "<b>the</b> cat"
  expect in_html("x the cat. <b>The</b> dog y", "z The dog w") == "z <b>The</b> dog w"
}

test "a word keeps its tags when the punctuation around it changes too" {
  expect in_html(`"<b>teh</b>"`, "“the”") == "“<b>the</b>”"
  expect in_html("<b>Hello</b>, you", "Hi; you") == "<b>Hi</b>; you"
}

test "letters that match by chance don't pull a tag into a word" {
  expect in_html("<b>red</b> wine", "rose") == "<b>rose</b>"
  expect in_html("<b>dog</b>", "big cat") == "<b>big cat</b>"
}

test "a deleted word takes the space that's on its own side of a tag" {
  expect updated("a **bold text** b", stars, "a bold b") == "a **bold** b"
  expect updated("a **bold text** b", stars, "a text b") == "a **text** b"
}

test "a deleted word leaves the spacing that's more than a space" {
  expect in_html("one two\n    three", "one three") == "one\n    three"
  expect in_html("one\n    two three", "one three") == "one\n    three"
}

test "of a doubled word, the copy that's deleted is the one that leaves no empty tags" {
  expect in_html("the <b>the</b> cat", "the cat") == "<b>the</b> cat"
  expect in_html("<b>the</b> the cat", "the cat") == "<b>the</b> cat"
}

test "a deleted line takes the line break that isn't locked" {
  expect in_html("<p>a<br>b</p><p>c</p>", "a\nc\n") == "<p>a</p><p>c</p>"
  expect in_html("<p>a</p><p>b<br>c</p>", "a\nc\n") == "<p>a</p><p>c</p>"
}

test "a word that's fixed to match its neighbor doesn't take the neighbor's markup" {
  expect in_html("x teh <b>the</b> m y", "z the the m w") == "z the <b>the</b> m w"
  expect in_html("x m <b>the</b> teh y", "z m the the w") == "z m <b>the</b> the w"
  expect in_html("go, <b>go</b> now", ", go now") == ", <b>go</b> now"
}

test "rewritten paragraphs stay apart, whatever they happen to share" {
  expect in_html("a b c<br><b>d</b>", "w\nx y z") == "w<br><b>x y z</b>"
  expect in_html("<h1>a b c</h1><p>d</p>", "w\nx y z\n") == "<h1>w</h1><p>x y z</p>"
  expect in_html("<h1>Some long title</h1><p>and the rest</p>", "Read the news\nSomething else\n")
    == "<h1>Read the news</h1><p>Something else</p>"
}

test "a new line break elsewhere doesn't stop that" {
  expect in_html("<p>q r</p><p>s</p><p>a b c</p><p>d</p>", "q\nr\ns\nw\nx y z\n")
    == "<p>q<br>r</p><p>s</p><p>w</p><p>x y z</p>"
}

test "nor does a line break that's added on one side of them, and deleted on the other" {
  expect in_html(
    "<p>q r</p><p>It stays put</p><p>a b c</p><p>d</p><p>So does this</p><p>t<br>u</p>",
    "q\nr\nIt stays put\nw\nx y z\nSo does this\nt u\n",
  ) == "<p>q<br>r</p><p>It stays put</p><p>w</p><p>x y z</p><p>So does this</p><p>t u</p>"
}

test "the cells between a line break that's deleted and one that's added stay in place" {
  cells = "<td>Ann</td><td>10</td><td>Bob</td><td>20</td>"
  expect in_html(
    "<p>Sale ends<br>today</p>{cells}<p>Thank you</p>",
    "Sale ends\nAnn\n10\nBob\n20\nThank\nyou\n",
  ) == "<p>Sale ends</p>{cells}<p>Thank<br>you</p>"
}

test "cells that trade values stay in place" {
  expect in_html("<td>yes</td><td>no</td><td>yes</td><td>no</td>", "yes\nyes\nno\nno\n")
    == "<td>yes</td><td>yes</td><td>no</td><td>no</td>"
  expect in_html("<li>1</li><li>2</li><li>3</li><li>4</li>", "2\n3\n4\n5\n")
    == "<li>2</li><li>3</li><li>4</li><li>5</li>"
}

test "a paragraph that moves is refused, and not poured into the others' tags" {
  page = "<h1>Hi</h1><p>The <b>first</b> paragraph</p><p>And now for another</p>"
  expect refusal_in_html(page, "The first paragraph\nAnd now for another\nHi\n").reason == :locked
}

test "paragraphs of one size that trade places are refused" {
  page = "<h1>Welcome to our shop</h1><p>See <a>this link</a> please</p>"
  expect in_html(page, "See this link please\nWelcome to our shop\n") fails Refusal {
    reason: :locked,
    ..,
  }
}

test "a list that loses its first item and gains a last is refused, and its links aren't shifted" {
  page = ["Home", "News", "Shop", "Help"].map(name => "<li><a href={name}>{name}</a></li>").join("")
  expect in_html(page, "News\nShop\nHelp\nBlog\n") fails Refusal { reason: :locked, .. }
}

// README.md gives these limits. If the answers change, change that too.
test "some moves are taken for rewrites, and the tags stay in place" {
  expect in_html("<p><a>Ann</a></p><p>Bob</p>", "Bob\nAnn\n") == "<p><a>Bob</a></p><p>Ann</p>"
  expect in_html("<h1>a b c</h1><p>d e f g</p><p>h i j</p>", "h i j\nd e f g\na b c\n")
    == "<h1>h i j</h1><p>d e f g</p><p>a b c</p>"
}

test "lines that have no words keep their markup when lines come and go around them" {
  expect in_html("x<br><a>★</a><br><b>☆</b><br><i>♥</i><br>", "★\n☆\n♥\ny\n")
    == "<a>★</a><br><b>☆</b><br><i>♥</i><br>y<br>"
}

test "wrapping the lines differently leaves the markup on its words" {
  expect in_html("x <b>a</b><br>b y", "x\na b y") == "x<br><b>a</b> b y"
}

test "markup stays in place after a long deletion, even if no word is unique" {
  var rng = random.new(1), page = "", edited = "", expected = ""
  for index in 0..12_000 {
    word = "w{rng.below(50)} "
    if 4_000 <= index < 7_000 {
      page.add(word)
    } else if index % 100 == 50 {
      page.add("<b>teh</b> ")
      expected.add("<b>the</b> ")
      edited.add("the ")
    } else {
      page.add(word)
      expected.add(word)
      edited.add(word)
    }
  }

  expect in_html(page, edited) == expected
}

test "a respelled word keeps its markup when words come and go next to it" {
  expect in_html("&#233;0teh &#233;1teh ", "é0teh, and é1the ") == "&#233;0teh, and &#233;1the "
  expect in_html("I <b>recieve</b> teh x", "I never receive the") == "I never <b>receive</b> the"
  expect in_html("see <a>gogle</a>", "see the Google site") == "see the <a>Google</a> site"
}

test "words that are replaced one for one aren't shifted by a chance likeness" {
  expect in_html("<b>123</b> 456", "789 321") == "<b>789</b> 321"
}

test "a word that's split or joined isn't taken for one of its halves" {
  expect in_html("<b>alot</b>", "a lot") == "<b>a lot</b>"
  expect in_html("<b>to</b> gether", "together") == "<b>to</b>gether"
}

test "a word that's added before others like it leaves the escapes between them" {
  expect in_html("a&#46;a&#45;a&#45;", "a,a.a-a-") == "a,a&#46;a&#45;a&#45;"
}
