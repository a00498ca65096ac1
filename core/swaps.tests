import ./compare
import ./layout { Layout }

// The old text of each swap.
fn swapped(before: Str, after: Str) -> List<Text> {
  (layout, views) = (Layout(before, [:shown(before)]), Views { before, after })
  found = find(views, views.whole(), compare.within(layout, views, views.whole()).changes)
  found.map(swap => "{swap.before.text_in(before)}")
}

test "two words that trade places are a swap, whatever their case" {
  expect swapped("We sell only fish.", "We only sell fish.") == ["sell only"]
  expect swapped("Only we", "We only") == ["Only we"]
  expect swapped("die Straße alte", "die ALTE STRASSE") == ["Straße alte"]
}

test "the words may be alike, or have apostrophes" {
  expect swapped("x form from y", "x from form y") == ["form from"]
  expect swapped("x a an y", "x an a y") == ["a an"]
  expect swapped("x Ann's Bob's y", "x Bob's Ann's y") == ["Ann's Bob's"]
}

test "one unchanged word or a line's edge is enough between a swap and another change" {
  expect swapped("a b x c d", "b a x d c") == ["a b", "c d"]
  expect swapped("a b\nc d", "b a\nd c") == ["a b", "c d"]
  expect swapped("teh x, a b. y teh", "the x, b a. y the") == ["a b"]
  expect swapped("x\nit goes\na b\ny", "x\nb a\nnew line\ny") == ["a b"]
}

test "it's no swap if anything else changes from the word before to the word after" {
  after =
    each("X b a y", "x b a z", "x, b a y", "x b a  y", "b a y", "x b a", "x b as y", "x\nb a y")
  expect swapped("x a b y", after).is_empty()
}

test "it's no swap unless the words differ and have just one space between them" {
  expect swapped("x The the y", "x the The y").is_empty()

  gap = each("  ", ", ", "-", "\n", "\t", " and ")
  expect swapped("x a{gap}b y", "x b{gap}a y").is_empty()
  expect swapped("x a b y", "x b{gap}a y").is_empty()
}

test "where words repeat, changes that are in place aren't taken for a swap of other copies" {
  expect swapped("the the I the the", "the the i the the").is_empty()
  expect swapped("x a b y y", "x x b a y").is_empty()
  expect swapped("no yes no ", "yes no no&yes no ").is_empty()
  expect swapped("We only sell fish. We sell only fish.", "We sell only fish.").is_empty()
}

test "swaps that are close together are all found, even if they share words or endings" {
  expect swapped("x a's b's y c's d's z", "x b's a's y d's c's z") == ["a's b's", "c's d's"]
  expect swapped("a b x a b x a b", "b a x b a x b a") == ["a b", "a b", "a b"]
  expect swapped("teh x a b a c d", "these x b a a d c") == ["a b", "c d"]
  expect swapped("red big ball ".repeat(1_000), "big red ball ".repeat(1_000)).size == 1_000
}
