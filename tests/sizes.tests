// Inputs that are large enough for a quadratic step to run out of time.
import cleancopy { Document, Fix }
import random
import ../demo/simple_html
import ./helpers/calls { fix, in_html, refusal_in_html, updated }
import ./helpers/formats { quoted }

const count = 20_000

test "a long page is fixed in every paragraph" {
  set_time_limit(120s)
  page = "<p>Teh <b>caf&eacute;</b> is open &amp; warm.</p>\n".repeat(count)
  expect in_html(page, "The café is open & warm.\n".repeat(count)) == page.replace("Teh", "The")
}

test "one faulty change is found among thousands" {
  set_time_limit(120s)
  refusal = refusal_in_html("teh ".repeat(count), "the ".repeat(count - 1) + " the ")
  expect refusal.reason == :changes_view and refusal.view.start >= 4 * (count - 1) - 1
}

test "thousands of fixes to locked text are left out" {
  set_time_limit(120s)
  var fixes = List<Fix>()
  for at in 0..4 * count by 4 {
    fixes.append([fix(at, at + 3, "the"), fix(at + 3, at + 4, " ")])
  }

  outcome = Document("<p>teh</p>".repeat(count), simple_html.format).apply_fixes(fixes)
  expect outcome.text == "<p>the</p>".repeat(count)
  expect outcome.left_out.size == count and outcome.left_out.all(one => one.reason is :locked)
}

test "text is inserted next to every tag of a long line" {
  set_time_limit(120s)
  expect in_html("<b>,</b>".repeat(count), ",.".repeat(count)) == "<b>,</b>.".repeat(count)
}

test "one very long word is replaced by many short ones" {
  set_time_limit(120s)
  edited = "xyz ".repeat(5 * count)
  expect in_html("ab".repeat(5 * count), edited) == edited
}

// Past 500 changed words, `diff` matches them another way, which the short tests never reach.
test "a long text can be cut up, rearranged and rewritten" (seed: u64, has_few_words: Bool) {
  var rng = random.new(seed)
  vocabulary = if has_few_words { 20 } else { 2_000 }
  var runs = List.filled_by(12, _ => List.filled_by(50, _ => "w{rng.below(vocabulary)} ").join(""))
  original = runs.join("")
  rng.shuffle(edit runs)
  edited = runs.join("").replace("1 ", ", x ")
  expect updated(original, quoted, edited) == edited
}

test "one very long number has a footnote mark at every other digit" {
  set_time_limit(120s)
  digits = "1".repeat(5 * count)
  edited = "a {digits} b 2{digits}"
  expect in_html("1<b>1</b>".repeat(5 * count), edited).replace("<b>", "").replace("</b>", "")
    == edited
}
