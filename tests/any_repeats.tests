// Generated pages on which the same fixes are made, or fail, many times.
import cleancopy { Document, Fix, Reason }
import ../demo/simple_html
import ./helpers/calls { fix }
import ./helpers/formats { plain_html }

// A fix puts `now` in place of `was`, which follows `lead`. Some that are alike fare differently.
table Kind  | lead: Str | was: Str | now: Str | reason: Reason? {
  respelled | "f"       | "e"      | "a"      | none
  accented  | "f"       | "e"      | "é"      | :cannot_escape
  other     | "f"       | "o"      | "é"      | :cannot_escape
  doubled   | ", "      | ""       | " "      | :changes_view
  spaced    | ","       | ""       | " "      | none
  tagged    | "<"       | " "      | ""       | :changes_markup
  closed    | ","       | " "      | ""       | none
}

type Count = Int where 1 <= it <= 12

test "no more than ten fixes that are alike are tried in vain" (runs: List<(Kind, Count)>) {
  kinds = runs.first_items(5).flat_map(((kind, count)) => List.filled(count, kind))
  var page = "", edited = "", fixes = List<Fix>()
  for index, kind in kinds {
    (lead, trail) = ("x{index} y{index}{kind.lead}", "i> z{index} ")
    fixes.push(fix(page.size + lead.size, page.size + lead.size + kind.was.size, kind.now))
    page.add("{lead}{kind.was}{trail}")
    edited.add("{lead}{kind.now}{trail}")
  }

  document = Document(page, plain_html)
  (fixed, partly) = (document.apply_fixes(fixes), document.apply_partly(edited))
  expect partly.text == fixed.text
  expect partly.left_out.map(one => one.reason) == fixed.left_out.map(one => one.reason)

  // Each one that fails has the whole page read again.
  var failures = Map<(Str, Str), Int>(), expected = List<(Int, Reason)>()
  for index, kind in kinds {
    if failures.get((kind.was, kind.now)) == 10 {
      expected.push((index, :untried))
    } else if kind.reason is some(reason) {
      expected.push((index, reason))
      failures.increment((kind.was, kind.now))
    }
  }

  expect fixed.left_out.map(one => (Int(one.place), one.reason)) == expected
}
