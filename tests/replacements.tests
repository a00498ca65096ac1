// A word that's replaced keeps its tags, whatever happens to the punctuation beside it.
import ./helpers/calls { all_made, by_each_call, fix }

test "a link doesn't end in the middle of a word that's as long as the old one with its signs" {
  expect by_each_call(
    `<p>Read the <a href="r.pdf">report</a>, and vote.</p><p>Read the (<a href="n.pdf">notes</a>) and go.</p>`,
    "Read the minutes and vote.\nRead the summary and go.\n",
  )
    == `<p>Read the <a href="r.pdf">minutes</a> and vote.</p><p>Read the <a href="n.pdf">summary</a> and go.</p>`
  expect all_made("the <a>report</a>, and", [fix(4, 11, "minutes")]) == "the <a>minutes</a> and"
}

test "nor of one that has the old word's letters in it" {
  expect by_each_call("<a>it</a>, too", "its too") == "<a>its</a> too"
  expect by_each_call("a (<a>cat</a>) too", "a scats too") == "a <a>scats</a> too"
}

test "a sign that goes on one side of the word and comes on the other doesn't empty its link" {
  expect by_each_call(`the "<a>notes</a> say`, `the minutes" say`) == `the <a>minutes</a>" say`
}

test "nor if the word beside it is fixed too" {
  expect by_each_call(`teh "<a>notes</a> say`, `the minutes" say`) == `the <a>minutes</a>" say`
  expect by_each_call("See - <a>notes</a>, wtih me", "See it with me") == "See <a>it</a> with me"
}

test "a link doesn't end inside a word if words come or go beside it too" {
  expect by_each_call("<a>report</a>, too", "a plans too") == "<a>a plans</a> too"
  expect by_each_call("<a>report</a>, too", "reporting a too") == "<a>reporting</a> a too"
  expect by_each_call("<a>report</a>, a too", "reporting too") == "<a>reporting</a> too"
  expect by_each_call("<a>my</a> go too", "plans too") == "<a>plans</a> too"
}

test "a word that goes from one line isn't replaced by one that comes in another" {
  expect by_each_call("<p>We go</p><p><a>Then</a> vote</p>", "We go now\nvote\n")
    == "<p>We go now</p><p><a></a>vote</p>"
}
