// A footnote mark stays in its tags when words come or go before it.
import ./helpers/calls { all_made, by_each_call, fix }

test "a mark stays in its tags when the word before it is deleted" {
  expect by_each_call(
    `<p>Tickets cost $50 each<sup><a href="#n1">1</a></sup> at the door.</p>`,
    "Tickets cost $501 at the door.\n",
  ) == `<p>Tickets cost $50<sup><a href="#n1">1</a></sup> at the door.</p>`
}

test "a word that's added before a mark stays out of its tags" {
  expect by_each_call(
    "<p>Sales rose<sup>1</sup> in May.</p><p>Costs are up<sup>12</sup> too.</p>",
    "Sales rose sharply1 in May.\nCosts are up again12 too.\n",
  ) == "<p>Sales rose sharply<sup>1</sup> in May.</p><p>Costs are up again<sup>12</sup> too.</p>"
}

test "so does one that a fix adds, however much of the text its span has" {
  one = each(
    fix(2, 2, " again"),
    fix(0, 2, "up again"),
    fix(2, 3, " again1"),
    fix(2, 4, " again12"),
  )

  expect all_made("up<sup>12</sup>", [one]) == "up again<sup>12</sup>"
}

test "a mark may have the digits of any script" {
  expect by_each_call(
    "<p>Sales rose<sup>\u{661}</sup> in May.</p>",
    "Sales rose sharply\u{661} in May.\n",
  ) == "<p>Sales rose sharply<sup>\u{661}</sup> in May.</p>"
}

test "a mark stays if words come or go after it too" {
  expect by_each_call("It rose<sup>1</sup> a lot.", "It rose again1.")
    == "It rose again<sup>1</sup>."
  expect by_each_call("It cost 50 each<sup>1</sup>.", "It cost 501. Pay at the door.")
    == "It cost 50<sup>1</sup>. Pay at the door."
}

test "marks stay when the words between them come or go" {
  expect by_each_call("Tea<sup>1</sup> too<sup>2</sup>", "Tea12") == "Tea<sup>1</sup><sup>2</sup>"
  expect by_each_call("Tea<sup>1</sup><sup>2</sup>", "Tea1 too2")
    == "Tea<sup>1</sup> too<sup>2</sup>"
}

test "the word before a mark keeps its own tags" {
  page = "The <a>report</a><sup>1</sup>"
  expect by_each_call(page, "The report itself1") == "The <a>report</a> itself<sup>1</sup>"
  expect by_each_call(page, "The reports1") == "The <a>reports</a><sup>1</sup>"
}

test "a mark's digits aren't matched with those of a number beside it" {
  expect by_each_call("报告<sup>21</sup>", "报告 202121") == "报告 2021<sup>21</sup>"
  expect by_each_call("报告 2021<sup>21</sup>", "报告21") == "报告<sup>21</sup>"
  expect by_each_call("Teh tax<sup>21</sup> is teh", "The tax 2021 is 202121 is the")
    == "The tax 2021 is 2021<sup>21</sup> is the"
  expect by_each_call("in 2021 the year<sup>1</sup> teh", "in1 the") == "in<sup>1</sup> the"
}

test "a mark can be renumbered" {
  expect by_each_call(
    "to<sup>8</sup> the<sup>9</sup> end of the<sup>10</sup> x",
    "to9 the10 end of the11 x",
  ) == "to<sup>9</sup> the<sup>10</sup> end of the<sup>11</sup> x"
  expect by_each_call("up<sup>2</sup> a<sup>6</sup> b or a<sup>8</sup> c", "up4 a8 b or a10 c")
    == "up<sup>4</sup> a<sup>8</sup> b or a<sup>10</sup> c"
  expect by_each_call("$50<sup>1</sup>", "$5011") == "$50<sup>11</sup>"
  expect by_each_call("A note<sup>1</sup>", "A long note11") == "A long note<sup>11</sup>"
  expect by_each_call("Paris<sup>1</sup> Rome<sup>2</sup>", "Paris2 Rome3")
    == "Paris<sup>2</sup> Rome<sup>3</sup>"
}

// README.md gives this limit.
test "digits that are typed in front of a mark are taken for other text" {
  expect by_each_call("note<sup>2</sup>", "note12") == "note1<sup>2</sup>"
  expect by_each_call("增长了<sup>2</sup>", "增长了502") == "增长了50<sup>2</sup>"
}

test "a mark that's deleted doesn't take the end of a new number" {
  expect by_each_call("It rose<sup>1</sup> today.", "It rose in 2021.")
    == "It rose<sup></sup> in 2021."
}

test "digits that aren't straight after a word or a number are no mark" {
  expect by_each_call("Room <b>1</b>", "Room A1") == "Room <b>A1</b>"
  expect by_each_call("$<b>50</b>", "about $150") == "about $<b>150</b>"
}

// README.md gives this limit.
test "digits after punctuation are no mark, so a word that's typed against them joins them" {
  page = "<p>Sales rose.<sup>1</sup> Go.</p>"
  expect by_each_call(page, "Sales rose sharply.1 Go.\n")
    == "<p>Sales rose sharply.<sup>1</sup> Go.</p>"
  expect by_each_call(page, "Sales rose. Again1 Go.\n")
    == "<p>Sales rose. <sup>Again1</sup> Go.</p>"
}

test "a deleted line's mark doesn't keep its word from being deleted with it" {
  expect by_each_call("the<sup>1</sup> old one<br><a>the</a> new one", "the new one")
    == "<sup></sup><a>the</a> new one"
}
