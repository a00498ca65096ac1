// Inputs that are large enough for a quadratic step to run out of time.
import random
import ./formats { in_html, quoted, refusal_in_html, updated }

const count = 20_000

test "a long page is fixed in every paragraph" {
  set_time_limit(120s)
  page = "<p>Teh <b>caf&eacute;</b> is open &amp; warm.</p>\n".repeat(count)
  expect in_html(page, "The café is open & warm.\n".repeat(count)) == page.replace("Teh", "The")
}

test "one faulty change is found among thousands" {
  set_time_limit(120s)
  refusal = refusal_in_html("teh ".repeat(count), "the ".repeat(count - 1) + " the ")
  expect refusal.reason == :changes_view and refusal.view.start >= 4 * (count - 1) - 1
}

test "text is inserted next to every tag of a long line" {
  set_time_limit(120s)
  expect in_html("<b>,</b>".repeat(count), ",.".repeat(count)) == "<b>,</b>.".repeat(count)
}

test "one very long word is replaced by many short ones" {
  set_time_limit(120s)
  edited = "xyz ".repeat(5 * count)
  expect in_html("ab".repeat(5 * count), edited) == edited
}

// Past 500 changed words, `diff` matches them another way, which the short tests never reach.
test "a long text can be cut up, rearranged and rewritten" (seed: u64, has_few_words: Bool) {
  var rng = random.new(seed)
  vocabulary = if has_few_words { 20 } else { 2_000 }
  var runs = List.filled_by(12, _ => List.filled_by(50, _ => "w{rng.below(vocabulary)} ").join(""))
  original = runs.join("")
  rng.shuffle(edit runs)
  edited = runs.join("").replace("1 ", ", x ")
  expect updated(original, quoted, edited) == edited
}
