// A footnote mark stays in its tags when words come or go before it.
import ./fixes { all_made, by_each_call }
import ./formats { fix }

test "a mark stays in its tags when the word before it is deleted" {
  expect by_each_call(
    `<p>Tickets cost $50 each<sup><a href="#n1">1</a></sup> at the door.</p>`,
    "Tickets cost $501 at the door.\n",
  ) == `<p>Tickets cost $50<sup><a href="#n1">1</a></sup> at the door.</p>`
}

test "a word that's added before a mark stays out of its tags" {
  expect by_each_call(
    "<p>Sales rose<sup>1</sup> in May.</p><p>Costs are up<sup>12</sup> too.</p>",
    "Sales rose sharply1 in May.\nCosts are up again12 too.\n",
  ) == "<p>Sales rose sharply<sup>1</sup> in May.</p><p>Costs are up again<sup>12</sup> too.</p>"
}

test "so does one that a fix adds, however much of the text its span has" {
  one = each(
    fix(2, 2, " again"),
    fix(0, 2, "up again"),
    fix(2, 3, " again1"),
    fix(2, 4, " again12"),
  )

  expect all_made("up<sup>12</sup>", [one]) == "up again<sup>12</sup>"
}
