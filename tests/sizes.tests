// Inputs that are large enough for a quadratic step to run out of time.
import ./formats { in_html, refusal_in_html }

const count = 20_000

test "a long page is fixed in every paragraph" {
  set_time_limit(120s)
  page = "<p>Teh <b>caf&eacute;</b> is open &amp; warm.</p>\n".repeat(count)
  expect in_html(page, "The café is open & warm.\n".repeat(count)) == page.replace("Teh", "The")
}

test "one faulty change is found among thousands" {
  set_time_limit(120s)
  refusal = refusal_in_html("teh ".repeat(count), "the ".repeat(count - 1) + " the ")
  expect refusal.reason == :changes_view and refusal.view.start >= 4 * (count - 1) - 1
}

test "text is inserted next to every tag of a long line" {
  set_time_limit(120s)
  expect in_html("<b>,</b>".repeat(count), ",.".repeat(count)) == "<b>,</b>.".repeat(count)
}

test "one very long word is replaced by many short ones" {
  set_time_limit(120s)
  edited = "xyz ".repeat(5 * count)
  expect in_html("ab".repeat(5 * count), edited) == edited
}
